// How a caller wants objects to be spoken of. The defaults suit everyday English.

pub data Vocabulary {
  // Attributes' names, the most preferred first. Any that aren't listed are used last.
  preference: List<Text> = [],
  // Attributes' names, in the order that their words are said. Any that aren't listed come first.
  word_order: List<Text> = english_word_order,
}

const english_word_order: List<Text> = [
  "opinion", "size", "state", "age", "shape", "color", "colour", "pattern", "origin", "material",
  "purpose",
]
