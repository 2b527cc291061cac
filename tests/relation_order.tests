// Checks that the order of relations never decides whether an object has a phrase.

import refer { Object }
import ./helpers { object, phrases }

// The first ship needs both of its relations, which are tried in each order.
fn ships() -> List<Object> {
  var relations: List<(Text, Text)> = [("in", "b1"), ("on", "t1")]
  if each(false, true) { relations.reverse() }
  [
    object("a", "ship", relations),
    object("b", "ship", [("in", "b2")]),
    object("c", "ship", [("on", "t2")]),
    object("b1", "bottle"),
    object("b2", "bottle"),
    object("t1", "table"),
    object("t2", "table"),
    Object { id: "model", kind: "ship in a bottle" },
  ]
}

test "two landmarks change places if the first would be misheard" {
  expect phrases(ships())[0] == "the ship on a table and in a bottle"
}
