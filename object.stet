// An object as a caller gives it, and the reasons that a scene can be refused.

pub data Object {
  // The caller's own name for the object, which is never said.
  id: Text,
  // The noun that it's called by, such as "mug".
  kind: Text,
  // Other nouns that fit it. If a mug is also a "cup", no cup beside it is just "the cup".
  also: List<Text> = [],
  // Each is a name and a word, such as ("color", "red"). A name may have several words.
  attributes: List<(Text, Text)> = [],
  // Each is a scale's name and a number, such as ("size", 2.5).
  measures: List<(Text, F64)> = [],
  // Each is some words and another object's id, such as ("on", "shelf-1").
  relations: List<(Text, Text)> = [],
  // The word before the kind in "on a table". With none, it's "a" or "an" by the kind's spelling.
  article: Text? = none,
  // What it's called straight after it's been mentioned. With none, it's described again.
  pronoun: Text? = "it",
}

pub type SceneError =
  | duplicate_id(Text)
  | blank_word(Text)  // This holds an object's id, a scale's name or "converses".
  | duplicate_scale(Text)
  | bad_tolerance(Text)
  | unknown_scale(Text)
  | bad_measure(Text, Text)  // This holds an object's id and a scale's name.
  | unknown_landmark(Text)
  | related_to_itself(Text)
  | too_many_overlaps(Text)

pub SceneError is Shown {
  fn text(self) -> Text {
    match self {
      :duplicate_id(id) => "two objects have the id {id}"
      :blank_word(owner) => "{owner} has a blank word"
      :duplicate_scale(name) => "two scales have the name {name}"
      :bad_tolerance(name) => "the tolerance of {name} has to be a number that's 0 or more"
      :unknown_scale(name) => "the vocabulary has no scale named {name}"
      :bad_measure(id, name) => "the {name} of {id} has to be a single finite number"
      :unknown_landmark(id) => "a relation names {id}, which isn't in the scene"
      :related_to_itself(id) => "{id} has a relation to itself"
      :too_many_overlaps(id) => "the words of {id} take the scene past max_overlaps"
    }
  }
}
