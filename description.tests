import ./scene { Object, Scene }

test "the check refuses an ordinal that counts past two objects that tie" {
  (sizes, is_clear) = each(([1.0, 2.0, 3.0], true), ([1.0, 1.0, 3.0], false))
  scene = Scene(List.filled_by(3, at => Object {
    id: "{at}",
    kind: "box",
    measures: [("size", sizes[at])],
  }))

  rank = Rank { direction: scene.directions[0], place: 3 }
  third_smallest = Description { object: 2, kind: "box", details: [], rank }
  expect third_smallest.singles_out(scene.things) == is_clear
}
