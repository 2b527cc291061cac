// Checks that a phrase isn't held up by relations that it doesn't use. Describing every possible
// landmark in one of these scenes would take many times the time limit.

import random
import refer { Object, Scene, describe }
import ./helpers { grid, measured, object }

test "a seat and a screen are found in a cinema of 100 by 100, even if seats are next to seats" {
  set_time_limit(30s)
  var seats = grid("seat", 100, 100)
  for at, edit seat in seats {
    seat.relations = [("in front of", if at % 100 < 50 { "first" } else { "second" })]
  }

  if each(false, true) {
    for at in 1..seats.size {
      if at % 100 > 0 { seats[at].relations.push(("next to", seats[at - 1].id)) }
    }
  }

  (id, expected) = each(
    ("15,15", "the 15th seat from the left in the 15th row from the bottom"),
    ("first", "the screen behind the bottom left seat"),
  )
  scene = Scene(seats + [object("first", "screen"), object("second", "screen")])
  expect describe(scene, id) == expected
}

test "a tree is found in a forest of ten thousand" {
  set_time_limit(30s)
  trees = List.filled_by(10_000, k => Object {
    id: "{k}",
    kind: "tree",
    measures: [
      ("size", F64(k)),
      ("height", F64(3571 * k % 10_000)),
      ("across", F64(6007 * k % 10_000)),
    ],
    relations: [3, 7, 11].map(times => ("near", "{(times * k + 1) % 10_000}")),
  })

  expect describe(Scene(trees), "660") == "the 661st smallest tree"
}

type Layout = in_grid | scattered | scattered_in_two_colors
type Network = to_three_others | to_one_of_two_gates | to_both

test "whatever the layout and the network, relations that it doesn't use leave a phrase quick" {
  set_time_limit(30s)
  (layout, network) = (each(Layout.all), each(Network.all))
  var rng = random.new(1), trees = grid("tree", 100, 100)
  for edit tree in trees {
    if layout == :in_grid { break }
    tree.measures = [("size", rng.float()), ("across", rng.float())]
    if layout == :scattered_in_two_colors {
      tree.attributes = [("color", ["red", "green"][rng.below(2)])]
    }
  }

  expected = describe(Scene(trees), "2,3")
  for at, edit tree in trees {
    if network != :to_three_others { tree.relations.push(("near", "gate {rng.below(2)}")) }
    if network == :to_one_of_two_gates { continue }
    for _ in 0..3 {
      other = (at + 1 + rng.below(9999)) % 10_000
      tree.relations.push(("near", "{1 + other / 100},{1 + other % 100}"))
    }
  }

  scene = Scene(trees + [object("gate 0", "gate"), object("gate 1", "gate")])
  expect describe(scene, "2,3") == expected
}
