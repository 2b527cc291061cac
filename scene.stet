// Checks the objects in view, and keeps them in the form that the rest of the package uses.
//
// `Scene.new` checks the scales, the ids, each object's words and measures, how the words overlap,
// the relations, and last the words of each scale that's used. It fails at the first fault.

import ./axis { Axis, axes_by_noun }
import ./compounds
import ./direction { Direction, directions_for }
import ./hearing { Lexicon }
import ./middles { Middle, middles_for }
import ./object { Object, SceneError }
import ./relations { add_relations }
import ./spelling { Spellings, as_said }
import ./thing { Adjective, Thing }
import ./vocabulary { Scale, Vocabulary }

// The rest of the package refers to an object by its position in `things`.
pub type Scene {
  internal readonly things: List<Thing>,
  internal readonly positions: Map<Text, Int>,
  internal directions: List<Direction>,
  internal middles: List<Middle>,
  axes: Map<Text, List<Axis>>,  // A key is a noun.
  internal lexicon: Lexicon,
}
  // An id leads to the one object that has it.
  claim every id, at in @positions { 0 <= at < @things.size and @things[at].id == id }
  claim every at, thing in @things { @positions.get(thing.id) == at }

internal fn Scene.has_axes(self) -> Bool { not @axes.is_empty() }

internal fn Scene.has_lines(self) -> Bool {
  @axes.any((_, axes) => axes.any(axis => axis.bands is not none))
}

internal fn Scene.axes_for(self, noun: Text) -> [Axis] { @axes.get(noun) else return [] }

internal fn Scene.axis_on(self, noun: Text, scale: Int) -> read Axis? {
  @axes_for(noun).first_where(axis => axis.scale == scale)
}

internal fn Scene.ids_of(self, objects: [Int]) -> List<Text> {
  objects.map(object => @things[object].id)
}

// A scene never changes, so make a new one when the view does.
pub fn Scene.new(objects: [Object], vocabulary: Vocabulary = Vocabulary {}) -> Scene
    fails SceneError {
  claim if succeeds {
    result.things.size == objects.size
      and every at, object in objects { result.things[at].id == object.id }
  }

  check_scales(vocabulary.scales)

  var positions = Map<Text, Int>()
  for position, object in objects {
    invariant every id, at in positions { 0 <= at < position and objects[at].id == id }
    invariant every at in 0..position { positions.get(objects[at].id) == at }

    if positions.has(object.id) { fail :duplicate_id(object.id) }
    positions[object.id] = position
  }

  var spellings = Spellings(), things = List<Thing>()
  for position, object in objects {
    invariant things.size == position and every at, thing in things { thing.id == objects[at].id }

    kind = spellings.standard(:noun, object.kind, object.id)
    things.push(Thing {
      id: object.id,
      kind,
      also: other_nouns(object, kind, edit spellings),
      article: object.article.map(word => as_said(word, object.id)),
      pronoun: object.pronoun.map(word => as_said(word, object.id)),
      adjectives: adjectives_of(object, vocabulary, edit spellings),
      measures: measures_of(object, vocabulary.scales),
    })
  }

  compounds.equate(edit things, vocabulary.max_overlaps)
  add_relations(edit things, objects, positions, vocabulary, edit spellings)
  directions = directions_for(things, vocabulary.scales)
  middles = middles_for(things, vocabulary.scales, directions)
  lexicon = Lexicon(things, directions, middles)
  axes = axes_by_noun(things, directions, middles, spellings)
  Scene { things, positions, directions, middles, axes, lexicon }
}

fn check_scales(scales: [Scale]) fails SceneError {
  var names = Set<Text>()
  for scale in scales {
    if not names.add(scale.name) { fail :duplicate_scale(scale.name) }
    if scale.tolerance.is_nan() or scale.tolerance < 0.0 { fail :bad_tolerance(scale.name) }
    if scale.line is some(word) { _ = as_said(word, scale.name) }
    if scale.middle is some(word) { _ = as_said(word, scale.name) }
  }
}

fn other_nouns(object: Object, kind: Text, edit spellings: Spellings) -> List<Text> {
  var nouns = List<Text>()
  for given in object.also {
    noun = spellings.standard(:noun, given, object.id)
    if noun != kind { nouns.push_unique(noun) }
  }

  nouns
}

fn adjectives_of(
  object: Object,
  vocabulary: Vocabulary,
  edit spellings: Spellings,
) -> List<Adjective> {
  preference = vocabulary.preference
  preferred_first =
    object.attributes.sorted_by(((name, _)) => preference.find(name) else preference.size)
  preferred_first.map(((name, word)) => Adjective {
    word: spellings.standard(:adjective, word, object.id),
    slot: vocabulary.word_order.find(name) else -1,
  })
}

fn measures_of(object: Object, scales: [Scale]) -> Map<Int, F64> fails SceneError {
  var measures = Map<Int, F64>()
  for (name, value) in object.measures {
    scale = scales.find_where(each => each.name == name) else fail :unknown_scale(name)
    if measures.has(scale) or not value.is_finite() { fail :bad_measure(object.id, name) }
    measures[scale] = value
  }

  measures
}
