// Finds the scales on which each noun's objects may form rows or columns. This saves the search
// from looking for lines where there can't be any.

import ./direction { Direction }
import ./lines { Band }
import ./middles { Middle }
import ./spelling { Spellings, sound_of }
import ./thing { KindRelation, Thing }

// A scale on which some objects with one noun may form lines.
pub data Axis {
  scale: Int,
  ends: List<Direction>,  // The low end comes first.
  bands: List<Band>?,     // These are the lines of the objects that have the measure.
  are_all_measured: Bool,
  middle: Middle?,
  sounds_like_landmark: Bool,  // Whether one of those objects is "in" a "row" of the caller's.
}

// Returns the axes of each noun that has any.
pub fn axes_by_noun(
  things: [Thing],
  directions: [Direction],
  all_middles: [Middle],
  spellings: Spellings,
) -> Map<Text, List<Axis>> {
  var axes = Map<Text, List<Axis>>()
  for ends in directions.chunks_by(direction => direction.scale) {
    direction = ends[0]
    in_landmark = nouns_in(direction.line else continue, things, spellings)
    middle = middle_of_lines(all_middles, direction)
    var by_noun = Map<Text, List<F64?>>()
    for thing in things {
      value = thing.along(direction)
      for noun in thing.nouns() { by_noun.get_or_insert(noun, []).push(value) }
    }

    for noun, measures in by_noun {
      values = measures.filter_map(measure => measure)
      if not lines.may_be_among(values, direction) { continue }
      axes.get_or_insert(noun, []).push(Axis {
        scale: direction.scale,
        ends,
        bands: lines.formed_by(values, direction),
        are_all_measured: values.size == measures.size,
        middle,
        sounds_like_landmark: in_landmark.has(noun),
      })
    }
  }

  axes
}

// "The middle row" can't be taken for "the middle column", so this leaves out such other scales.
fn middle_of_lines(all_middles: [Middle], direction: Direction) -> Middle? {
  middle = try middles.of_scale(all_middles, direction.scale)
  noun = direction.line.map(word => sound_of(word))
  directions = middle.directions.filter(each => each.line.map(word => sound_of(word)) == noun)
  Middle { ..middle, directions }
}

// Returns the nouns of the objects that are "in" an object with this noun.
fn nouns_in(noun: Str, things: [Thing], spellings: Spellings) -> Set<Text> {
  relation = spellings.find(:relation, "in") else return Set()
  kind = spellings.find(:noun, noun) else return Set()
  inside = KindRelation { relation, kind }
  var nouns = Set<Text>()
  for thing in things {
    if thing.kind_relations.has(inside) { nouns.extend(thing.nouns()) }
  }

  nouns
}
