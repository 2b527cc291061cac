// Builds scenes for the tests, and asks for their phrases.

import refer { Conversation, Object, Scale, Scene, Vocabulary, describe }

// Returns a phrase for each object, with "?" for one that's ambiguous.
pub fn phrases(objects: [Object], vocabulary: Vocabulary = Vocabulary {}) -> List<Text> {
  scene = Scene(objects, vocabulary)
  objects.map(object => describe(scene, object.id) catch refer.Ambiguous(_) { "?" })
}

// Likewise, but returns what each would be called next in a conversation.
pub fn next_phrases(objects: [Object], conversation: Conversation) -> List<Text> {
  scene = Scene(objects)
  objects.map(object => {
    var branch = copy conversation
    branch.mention(scene, object.id) catch refer.Ambiguous(_) { "?" }
  })
}

// Makes an object from its words, such as "large red box", of which the last is its kind.
pub fn object(id: Str, words: Str, take relations: List<(Text, Text)> = []) -> Object {
  var adjectives = words.words().list()
  kind = adjectives.pop() else panic("an object needs a kind")
  var made = Object { id, kind, relations }
  for word in adjectives { made.attributes.push(("look", word)) }
  made
}

// Makes an object whose kind is all of these words. They're also its id.
pub fn called(kind: Str) -> Object { Object { id: kind, kind } }

// Gives an object a measure, in place of any that it had on that scale.
pub fn measured(take base: Object, scale: Str, value: Int) -> Object {
  base.measures.retain(each => each.0 != scale)
  base.measures.push((scale, F64(value)))
  base
}

// Moves an object's measure from one scale to another.
pub fn rescaled(take base: Object, old_scale: Str, new_scale: Str) -> Object {
  for edit measure in base.measures {
    if measure.0 == old_scale { measure.0 = new_scale }
  }

  base
}

// Returns objects at 1, 2 and so on along a scale, which are also their ids.
pub fn lined_up(scale: Str, names: [Str]) -> List<Object> {
  List.filled_by(names.size, at => measured(object("{at + 1}", names[at]), scale, at + 1))
}

// Lines up lookalikes, and moves them to these measures.
pub fn spaced(scale: Str, words: Str, values: [F64]) -> List<Object> {
  var objects = lined_up(scale, List.filled(values.size, words))
  for at, edit each in objects { each.measures = [(scale, values[at])] }
  objects
}

// Makes an object whose id is its place, such as "3,1".
pub fn placed(words: Str, level: Int, across: Int) -> Object {
  measured(measured(object("{level},{across}", words), "level", level), "across", across)
}

// Fills levels from 1 upward, each from 1 across.
pub fn grid(words: Str, levels: Int, width: Int) -> List<Object> {
  List.filled_by(levels * width, at => placed(words, 1 + at / width, 1 + at % width))
}

// Returns one of a vocabulary's scales, for the caller to change.
pub fn scale_of(vocabulary: Vocabulary, name: Str) -> edit Scale {
  vocabulary.scales.first_where(scale => scale.name == name) else panic("there's no such scale")
}

pub fn without_lines(take vocabulary: Vocabulary = Vocabulary {}) -> Vocabulary {
  for edit scale in vocabulary.scales { scale.line = none }
  vocabulary
}

pub fn without_middles(take vocabulary: Vocabulary = Vocabulary {}) -> Vocabulary {
  for edit scale in vocabulary.scales { scale.middle = none }
  vocabulary
}

// Returns the box with more attributes than a row is worth, and boxes at (0, 0) that each lack one.
pub fn hard_to_name(box: Object) -> List<Object> {
  attributes: List<(Text, Text)> = List.filled_by(12, at => ("label", "no.{at}"))
  [Object { ..box, attributes }] + List.filled_by(12, at => Object {
    ..placed("box", 0, 0),
    id: "lacks {at}",
    attributes: attributes[..at] + attributes[at + 1..],
  })
}
