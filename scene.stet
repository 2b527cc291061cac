// Checks the objects in view, and keeps them in the form that the rest of the package uses.

import ./compounds
import ./direction { Direction }
import ./english { WordClass }
import ./hearing { Lexicon }
import ./lines { Band }
import ./middles { Middle, of_scale }
import ./object { Object, SceneError }
import ./spelling { sound_of }
import ./thing { Adjective, KindRelation, Thing, have_same_ids }
import ./vocabulary { Scale, ScaleEnd, Vocabulary }

// A scale on which some objects with one noun may form lines. Its low end comes first.
internal data Axis {
  ends: List<Direction>,
  bands: List<Band>?,  // These are the lines of the objects that have the measure.
  are_all_measured: Bool,
  middle: Middle?,
  sounds_like_landmark: Bool,  // Whether one of those objects is "in" a "row" of the caller's.
}

// The rest of the package refers to an object by its position in `things`.
pub type Scene {
  internal readonly things: List<Thing>,
  internal readonly positions: Map<Text, Int>,
  internal directions: List<Direction>,
  internal middles: List<Middle>,
  axes: Map<Text, List<Axis>>,  // A key is a noun.
  internal lexicon: Lexicon,
}
  // An id leads to the one object that has it.
  claim every id, at in @positions { 0 <= at < @things.size and @things[at].id == id }
  claim every at, thing in @things { @positions.get(thing.id) == at }

// A scene never changes, so make a new one when the view does.
pub fn Scene.new(objects: [Object], vocabulary: Vocabulary = Vocabulary {}) -> Scene
    fails SceneError {
  claim if succeeds {
    result.things.size == objects.size
      and every at, object in objects { result.things[at].id == object.id }
  }

  check_scales(vocabulary.scales)

  var positions = Map<Text, Int>()
  for position, object in objects {
    invariant every id, at in positions { 0 <= at < position and objects[at].id == id }
    invariant every at in 0..position { positions.get(objects[at].id) == at }

    if positions.has(object.id) { fail :duplicate_id(object.id) }
    positions[object.id] = position
  }

  var spellings = Spellings {}, things = List<Thing>()
  for position, object in objects {
    invariant things.size == position and every at, thing in things { thing.id == objects[at].id }

    kind = spellings.standard(:noun, object.kind, object.id)
    things.push(Thing {
      id: object.id,
      kind,
      also: other_nouns(object, kind, edit spellings),
      article: object.article.map(word => as_said(word, object.id)),
      pronoun: object.pronoun.map(word => as_said(word, object.id)),
      adjectives: adjectives_of(object, vocabulary, edit spellings),
      measures: measures_of(object, vocabulary.scales),
    })
  }

  compounds.equate(edit things, vocabulary.max_overlaps)
  add_relations(edit things, objects, positions, vocabulary, edit spellings)
  directions = directions_for(things, vocabulary.scales)
  middles = middles_for(things, vocabulary.scales, directions)
  lexicon = Lexicon(things, directions, middles)
  axes = axes_by_noun(things, directions, middles, spellings)
  Scene { things, positions, directions, middles, axes, lexicon }
}

internal fn Scene.has_axes(self) -> Bool { not @axes.is_empty() }

internal fn Scene.has_lines(self) -> Bool {
  @axes.any((_, axes) => axes.any(axis => axis.bands is not none))
}

internal fn Scene.axes_for(self, noun: Text) -> [Axis] { @axes.get(noun) else return [] }

internal fn Scene.ids_of(self, objects: [Int]) -> List<Text> {
  objects.map(object => @things[object].id)
}

fn other_nouns(object: Object, kind: Text, edit spellings: Spellings) -> List<Text> {
  var nouns = List<Text>()
  for given in object.also {
    noun = spellings.standard(:noun, given, object.id)
    if noun != kind { nouns.push_unique(noun) }
  }

  nouns
}

fn adjectives_of(
  object: Object,
  vocabulary: Vocabulary,
  edit spellings: Spellings,
) -> List<Adjective> {
  preference = vocabulary.preference
  preferred_first =
    object.attributes.sorted_by(((name, _)) => preference.find(name) else preference.size)
  preferred_first.map(((name, word)) => Adjective {
    word: spellings.standard(:adjective, word, object.id),
    slot: vocabulary.word_order.find(name) else -1,
  })
}

fn check_scales(scales: [Scale]) fails SceneError {
  var names = Set<Text>()
  for scale in scales {
    if not names.add(scale.name) { fail :duplicate_scale(scale.name) }
    if scale.tolerance.is_nan() or scale.tolerance < 0.0 { fail :bad_tolerance(scale.name) }
    if scale.line is some(word) { _ = as_said(word, scale.name) }
    if scale.middle is some(word) { _ = as_said(word, scale.name) }
  }
}

fn measures_of(object: Object, scales: [Scale]) -> Map<Int, F64> fails SceneError {
  var measures = Map<Int, F64>()
  for (name, value) in object.measures {
    scale = scales.find_where(each => each.name == name) else fail :unknown_scale(name)
    if measures.has(scale) or not value.is_finite() { fail :bad_measure(object.id, name) }
    measures[scale] = value
  }

  measures
}

fn add_relations(
  edit things: [Thing],
  objects: [Object],
  positions: Map<Text, Int>,
  vocabulary: Vocabulary,
  edit spellings: Spellings,
) fails SceneError {
  claim have_same_ids(things, old things)

  var converses = List<(Text, Text)>()
  for pair in vocabulary.converses {
    one = spellings.standard(:relation, pair.0, "converses")
    other = spellings.standard(:relation, pair.1, "converses")
    converses.extend([(one, other), (other, one)])
  }

  for position, object in objects {
    for (words, id) in object.relations {
      relation = spellings.standard(:relation, words, object.id)
      landmark = positions.get(id) else fail :unknown_landmark(id)
      if landmark == position { fail :related_to_itself(id) }
      for (implied, is_reversed) in implied_by(relation, converses) {
        if is_reversed {
          relate(edit things, landmark, implied, position)
        } else {
          relate(edit things, position, implied, landmark)
        }
      }
    }
  }
}

// Returns a relation, its converses, their converses and so on, each with whether it runs the
// other way. If "under" and "below" both have the converse "above", then each implies the other.
fn implied_by(relation: Text, converses: [(Text, Text)]) -> List<(Text, Bool)> {
  var implied: List<(Text, Bool)> = [(relation, false)], next = 0
  while next < implied.size {
    for (given, converse) in converses {
      if given == implied[next].0 { implied.push_unique((converse, not implied[next].1)) }
    }

    next += 1
  }

  implied
}

fn relate(edit things: [Thing], object: Int, relation: Text, landmark: Int) {
  claim have_same_ids(things, old things)

  nouns = things[landmark].nouns()
  edit thing = things[object]
  thing.relations.get_or_insert(landmark, []).push_unique(relation)
  for kind in nouns { thing.kind_relations.add(KindRelation { relation, kind }) }
}

// Returns the directions that objects can be compared in. A word belongs to only one of them, so
// where an earlier scale has "left", the glove further left is "the leftmost glove". If that word
// is taken too, the direction is left out. Likewise only one direction is counted from "the left".
fn directions_for(things: [Thing], scales: [Scale]) -> List<Direction> {
  var directions = List<Direction>(), taken = Set<Text>(), origins = Set<Text>()
  for position, scale in scales {
    if not things.any(thing => thing.measures.has(position)) { continue }
    for is_high_first in [false, true] {
      end = if is_high_first { scale.high } else { scale.low }
      var words = end_as_said(end, scale.name)
      if not taken.add(sound_of(words.of_many)) { continue }
      if not taken.add(sound_of(words.of_two)) { words.of_two = words.of_many }
      if words.counted_from is some(origin) and not origins.add(sound_of(origin)) {
        words.counted_from = none
      }

      directions.push(Direction {
        scale: position,
        is_high_first,
        tolerance: scale.tolerance,
        words,
        line: scale.line.map(word => as_said(word, scale.name)),
      })
    }
  }

  directions
}

// Returns each word for a middle, with the scales that share it. A word that an end has is left
// out.
fn middles_for(things: [Thing], scales: [Scale], ends: [Direction]) -> List<Middle> {
  taken = ends.flat_map(end => [sound_of(end.words.of_two), sound_of(end.words.of_many)])
  var by_sound = Map<Text, Middle>()
  for position, scale in scales {
    word = as_said(scale.middle else continue, scale.name)
    sound = sound_of(word)
    if taken.has(sound) or not things.any(thing => thing.measures.has(position)) { continue }
    by_sound.get_or_insert(sound, Middle { word, directions: [] }).directions.push(Direction {
      scale: position,
      is_high_first: false,
      tolerance: scale.tolerance,
      words: scale.low,
      line: scale.line,
    })
  }

  by_sound.values()
}

// This saves the search from looking for lines where there can't be any.
fn axes_by_noun(
  things: [Thing],
  directions: [Direction],
  middles: [Middle],
  spellings: Spellings,
) -> Map<Text, List<Axis>> {
  var axes = Map<Text, List<Axis>>()
  for ends in directions.chunks_by(direction => direction.scale) {
    direction = ends[0]
    in_landmark = nouns_in(direction.line else continue, things, spellings)
    middle = middle_of_lines(middles, direction)
    var by_noun = Map<Text, List<F64?>>()
    for thing in things {
      value = thing.along(direction)
      for noun in thing.nouns() { by_noun.get_or_insert(noun, []).push(value) }
    }

    for noun, measures in by_noun {
      values = measures.filter_map(measure => measure)
      if not lines.may_be_among(values, direction) { continue }
      axes.get_or_insert(noun, []).push(Axis {
        ends,
        bands: lines.formed_by(values, direction),
        are_all_measured: values.size == measures.size,
        middle,
        sounds_like_landmark: in_landmark.has(noun),
      })
    }
  }

  axes
}

// "The middle row" can't be taken for "the middle column", so this leaves out such other scales.
fn middle_of_lines(middles: [Middle], direction: Direction) -> Middle? {
  middle = try of_scale(middles, direction.scale)
  noun = direction.line.map(word => sound_of(word))
  directions = middle.directions.filter(each => each.line.map(word => sound_of(word)) == noun)
  Middle { ..middle, directions }
}

// Returns the nouns of the objects that are "in" an object with this noun.
fn nouns_in(noun: Str, things: [Thing], spellings: Spellings) -> Set<Text> {
  relation = spellings.by_sound.get((:relation, "in")) else return Set()
  kind = spellings.by_sound.get((:noun, sound_of(noun))) else return Set()
  inside = KindRelation { relation, kind }
  var nouns = Set<Text>()
  for thing in things {
    if thing.kind_relations.has(inside) { nouns.extend(thing.nouns()) }
  }

  nouns
}

// A listener can't tell "Red" from "red", so each word is kept as it was first spelled, and can
// then be compared with == to others of its class. An "ON" switch doesn't respell "on the table".
type Spellings { by_sound: Map<(WordClass, Text), Text> = Map() }

fn Spellings.standard(edit self, class: WordClass, word: Str, owner: Str) -> Text {
  @by_sound.get_or_insert((class, sound_of(word)), as_said(word, owner))
}

fn as_said(word: Str, owner: Str) -> Text {
  tidy = spelling.tidied(word)
  if tidy.is_empty() { fail SceneError.blank_word(owner) }
  tidy
}

fn end_as_said(end: ScaleEnd, owner: Str) -> ScaleEnd {
  ScaleEnd {
    of_two: as_said(end.of_two, owner),
    of_many: as_said(end.of_many, owner),
    counted_from: end.counted_from.map(origin => as_said(origin, owner)),
  }
}
