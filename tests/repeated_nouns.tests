// Checks that a noun adds nothing when an object has it twice.

import refer { Ambiguous, Conversation, Object, Scene, describe }
import ./helpers { measured, object }

// Returns two shelves, the lower of which repeats a noun in each of several ways.
fn shelves() -> List<Object> {
  also = each<List<Text>>(
    ["shelf", "furniture"],
    ["Shelf", "furniture"],
    ["shelf"],
    ["furniture", "furniture"],
  )
  [
    Object { ..measured(object("low", "shelf"), "level", 1), also },
    measured(object("high", "shelf"), "level", 2),
  ]
}

test "a box is described on a shelf that is also a shelf" {
  boxes = [
    measured(object("a", "red box", [("on", "low")]), "size", 2),
    measured(object("b", "red box", [("on", "low")]), "size", 1),
    measured(object("c", "red box", [("on", "low")]), "size", 1),
    measured(object("d", "blue largest box"), "size", 1),
  ]

  expect describe(Scene(shelves() + boxes), "a") == "the largest red box"
}

test "or is found to be ambiguous there" {
  boxes = [object("a", "other box", [("on", "low")]), object("b", "box", [("on", "low")])]
  var conversation = Conversation()
  conversation.note(["a"])
  scene = Scene(shelves() + boxes)
  expect conversation.mention(scene, "b") fails Ambiguous { id: "b", lookalikes: ["a"] }
}
