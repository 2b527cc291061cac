// Checks when a row or a corner gives way.

import refer { Object, Scale, ScaleEnd, Scene, Vocabulary, describe }
import ./helpers { called, grid, measured, object, phrases, scale_of, without_middles }

test "a corner gives way to an object that has its words and its noun" {
  var buttons = grid("button", 2, 2)
  expect phrases(buttons + [object("x", "top left drawer")])[2] == "the top left button"
  expect phrases(buttons + [called("Top Left button")])[2] == "the left button in the top row"
  buttons[1].attributes = [("label", "top left")]
  expect phrases(buttons)[1..3] == ["the top left button", "the left button in the top row"]
}

test "a corner gives way to a comparison with the same words" {
  slant = Scale {
    name: "slant",
    low: ScaleEnd("top left", "top left"),
    high: ScaleEnd("far", "far"),
  }

  var buttons = grid("button", 2, 2)
  for at, edit button in buttons { button.measures.push(("slant", F64(at))) }
  said = phrases(buttons, Vocabulary { scales: Vocabulary {}.scales + [slant] })
  expect said[0] == "the top left button" and said[2] == "the second far button"
}

test "no row is named for a noun while an object with that noun is in a row" {
  row = each(Object { id: "x", kind: "row" }, Object { id: "x", kind: "tray", also: ["ROW"] })
  var objects = grid("button", 3, 3) + [row]
  objects.append(grid("key", 3, 3).map(key => Object { ..key, id: "key {key.id}" }))
  expect phrases(objects)[7] == "the middle button in the top row"

  objects[2].relations = [(each("in", "In"), "x")]
  scene = Scene(objects)
  expect describe(scene, "3,2") == "the top button in the middle column"
  expect describe(scene, "3,1") == "the top left button"
  expect describe(scene, "key 3,2") == "the middle key in the top row"
}

test "a landmark that's called a row never gives way to a row of the grid" {
  rows = [measured(object("x", "row"), "level", 1), measured(object("y", "row"), "level", 2)]
  cups = [object("a", "cup", [("in", "x")]), object("b", "cup", [("in", "y")])]
  expect phrases(cups[..] + rows + grid("button", 3, 3))[1] == "the cup in the top row"
}

test "a line that gives way takes its longer word, and is then counted from its other end" {
  var vocabulary = Vocabulary {}
  scale_of(edit vocabulary, "level").line = none
  keys = grid("key", 3, 2)
  pillar = object("x", "left column")
  expect phrases(keys + [object("x", "left door")], vocabulary)[4]
    == "the top key in the left column"
  expect phrases(keys + [pillar], vocabulary)[4] == "the top key in the leftmost column"
  expect phrases(keys + [pillar, called("leftmost column")], vocabulary)[4]
    == "the top key in the second column from the right"
}

test "an attribute stays to keep a row clear, if no other phrase will do" {
  boxes = List.filled_by(5, at => measured(object("{at}", "red box"), "level", [1, 1, 2, 3, 3][at]))
  signs = [
    called("box in the second row from the bottom"),
    called("box in the second row from the top"),
  ]
  expect phrases(boxes + signs)[2] == "the box in the middle row"
  middle = [called("box in the middle row")]
  expect phrases(boxes + middle + signs[..1])[2] == "the box in the second row from the top"
  expect phrases(boxes + middle + signs)[2] == "the red box in the middle row"
  expect phrases(boxes + signs, without_middles())[2]
    == "the red box in the second row from the bottom"
}

test "an object keeps its only landmark though the relation is misheard beside a corner" {
  var boxes = grid("box", 2, 2)
  for at, edit box in boxes { box.measures.push(("size", F64(at))) }
  cups = [object("a", "cup", [("on", "2,1")]), object("b", "cup", [("on", "1,1")])]
  expect phrases(boxes + cups)[4] == "the cup on the top left box"
  expect phrases(boxes + cups + [called("cup on the top left box")])[4]
    == "the cup on the second largest box"
}
