// Checks that a phrase isn't held up by relations that it doesn't use. Describing every possible
// landmark in one of these scenes would take many times the time limit.

import refer { Object, Scene, describe }
import ./helpers { grid, measured, object }

test "a seat and a screen are found in a cinema of 100 by 100" {
  set_time_limit(30s)
  var seats = grid("seat", 100, 100)
  for at, edit seat in seats {
    seat.relations = [("in front of", if at % 100 < 50 { "first" } else { "second" })]
  }

  (id, expected) = each(
    ("15,15", "the 15th seat from the left in the 15th row from the bottom"),
    ("first", "the screen behind the bottom left seat"),
  )
  scene = Scene(seats + [object("first", "screen"), object("second", "screen")])
  expect describe(scene, id) == expected
}

test "a tree is found in a forest of ten thousand" {
  set_time_limit(30s)
  trees = List.filled_by(10_000, k => Object {
    id: "{k}",
    kind: "tree",
    measures: [
      ("size", F64(k)),
      ("height", F64(3571 * k % 10_000)),
      ("across", F64(6007 * k % 10_000)),
    ],
    relations: [3, 7, 11].map(times => ("near", "{(times * k + 1) % 10_000}")),
  })

  expect describe(Scene(trees), "660") == "the 661st smallest tree"
}
