// The objects in view: as a caller gives them, and as they're kept once they've been checked.

import unicode
import ./vocabulary { Vocabulary }

pub data Object {
  // The caller's own name for the object, which is never said.
  id: Text,
  // The noun that it's called by, such as "mug".
  kind: Text,
  // Other nouns that fit it. If a mug is also a "cup", no cup beside it is just "the cup".
  also: List<Text> = [],
  // Each is a name and a word, such as ("color", "red"). A name may have several words.
  attributes: List<(Text, Text)> = [],
}

pub type SceneError = duplicate_id(Text) | blank_word(Text)

pub SceneError is Shown {
  fn text(self) -> Text {
    match self {
      :duplicate_id(id) => "two objects have the id {id}"
      :blank_word(owner) => "{owner} has a blank word"
    }
  }
}

// An attribute's word. Those with a lower slot are said first.
internal data Adjective { word: Text, slot: Int }

// An object that has been checked. Its adjectives are in order of preference.
internal data Thing { id: Text, kind: Text, also: List<Text>, adjectives: List<Adjective> }

// The rest of the package refers to an object by its position in `things`.
pub type Scene { internal things: List<Thing>, internal positions: Map<Text, Int> }

// A scene never changes, so make a new one when the view does.
pub fn Scene.new(objects: [Object], vocabulary: Vocabulary = Vocabulary {}) -> Scene
    fails SceneError {
  var positions = Map<Text, Int>()
  for position, object in objects {
    if positions.has(object.id) { fail :duplicate_id(object.id) }
    positions[object.id] = position
  }

  var spellings = Spellings {}, things = List<Thing>()
  for object in objects {
    things.push(Thing {
      id: object.id,
      kind: spellings.standard(object.kind, object.id),
      also: object.also.map(noun => spellings.standard(noun, object.id)),
      adjectives: adjectives_of(object, vocabulary, edit spellings),
    })
  }

  Scene { things, positions }
}

fn adjectives_of(
  object: Object,
  vocabulary: Vocabulary,
  edit spellings: Spellings,
) -> List<Adjective> {
  preference = vocabulary.preference
  preferred_first =
    object.attributes.sorted_by(((name, _)) => preference.find(name) else preference.size)
  preferred_first.map(((name, word)) => Adjective {
    word: spellings.standard(word, object.id),
    slot: vocabulary.word_order.find(name) else -1,
  })
}

// A listener can't tell "Red" from "red", so each word is kept as it was first spelled, and can
// then be compared with ==.
type Spellings { by_key: Map<Text, Text> = Map() }

fn Spellings.standard(edit self, word: Str, owner: Str) -> Text {
  tidy = unicode.trim(word).words().list().join(" ")
  if tidy.is_empty() { fail SceneError.blank_word(owner) }
  @by_key.get_or_insert(unicode.name_key(tidy), tidy)
}
