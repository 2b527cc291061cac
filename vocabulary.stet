// How a caller wants objects to be spoken of. The defaults suit everyday English.

pub data Vocabulary {
  // Attributes' names, the most preferred first. Any that aren't listed are used last.
  preference: List<Text> = [],
  // Attributes' names, in the order that their words are said. Any that aren't listed come first.
  word_order: List<Text> = english_word_order,
  // What objects can be compared by, the most preferred first.
  scales: List<Scale> = english_scales,
  // Pairs of relations that imply each other. If a lamp is "above" a box, a listener also sees a
  // box that's "below" the lamp, whether or not the box lists that.
  converses: List<(Text, Text)> = english_converses,
  // How many ways the scene's terms may overlap, as "dark red" does with "dark" and "red".
  // Without a limit, sixteen attributes that chain together take gigabytes.
  max_overlaps: Size = 100_000,
}

// Something that's measured by a number, such as size or position from left to right.
pub data Scale {
  name: Text,
  low: ScaleEnd,
  high: ScaleEnd,
  // Two measures that differ by no more than this look the same to a listener.
  tolerance: F64 = 0.0,
  // What a line of objects that tie is called, as in "the top row". With none, they form no lines.
  line: Text? = none,
  // The word for the central one of three or five, as in "the middle jar" or "the middle row".
  middle: Text? = none,
}

// The words for one end of a scale.
pub data ScaleEnd {
  // As in "the larger box" or "the left box".
  of_two: Text,
  // As in "the largest box" or "the leftmost box".
  of_many: Text,
  // With "the left", ordinals read "the second box from the left". With none, they read "the
  // second largest box".
  counted_from: Text? = none,
}

pub fn ScaleEnd.new(of_two: Str, of_many: Str, counted_from: Str? = none) -> ScaleEnd {
  ScaleEnd { of_two, of_many, counted_from }
}

const english_word_order: List<Text> = [
  "opinion", "size", "state", "age", "shape", "color", "colour", "pattern", "origin", "material",
  "purpose",
]

const english_scales: List<Scale> = [
  Scale { name: "size", low: ScaleEnd("smaller", "smallest"), high: ScaleEnd("larger", "largest") },
  Scale {
    name: "height",
    low: ScaleEnd("shorter", "shortest"),
    high: ScaleEnd("taller", "tallest"),
  },
  Scale {
    name: "level",
    low: ScaleEnd("bottom", "bottom", "the bottom"),
    high: ScaleEnd("top", "top", "the top"),
    line: "row",
    middle: "middle",
  },
  Scale {
    name: "across",
    low: ScaleEnd("left", "leftmost", "the left"),
    high: ScaleEnd("right", "rightmost", "the right"),
    line: "column",
    middle: "middle",
  },
  Scale {
    name: "distance",
    low: ScaleEnd("nearer", "nearest"),
    high: ScaleEnd("farther", "farthest"),
  },
]

const english_converses: List<(Text, Text)> = [
  ("next to", "next to"),
  ("beside", "beside"),
  ("near", "near"),
  ("above", "below"),
  ("in front of", "behind"),
  ("to the left of", "to the right of"),
]
