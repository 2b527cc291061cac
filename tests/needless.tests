// Checks phrases where leaving out an attribute names another landmark, and finds the same object.

import refer { Object }
import ./helpers { measured, object, phrases }

// Returns objects at levels 1, 2 and so on, which are also their ids.
fn stack(names: [Text]) -> List<Object> {
  List.filled_by(names.size, at => measured(object("{at + 1}", names[at]), "level", at + 1))
}

fn boxes() -> List<Object> {
  stack([
    "red box",
    "red box",
    "small old blue box",
    "large new blue box",
    "large old green box",
    "large old blue box",
  ])
}

test "an attribute goes though the words that are left name another landmark" {
  (first, second) = each(("2", "6"), ("6", "2"))
  cups = [object("a", "cup", [("by", first), ("by", second)]), object("b", "cup", [("by", "1")])]
  expect phrases(boxes() + cups)[6..]
    == ["the cup by the large old blue box", "the cup by the bottom box"]
}

test "and though that changes each landmark on the way to the object" {
  others = [
    object("a", "spoon", [("near", "x"), ("near", "y")]),
    object("b", "spoon", [("near", "z")]),
    object("x", "cup", [("by", "2")]),
    object("y", "cup", [("by", "6")]),
    object("z", "cup", [("by", "1")]),
  ]

  expect phrases(boxes() + others)[6] == "the spoon near the cup by the large old blue box"
}
