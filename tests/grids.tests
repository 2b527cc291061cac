import refer { Conversation, Object, Scale, ScaleEnd, Scene, Vocabulary, describe }
import ./helpers { grid, measured, object, phrases, placed, rescaled, scale_of, without_middles }

test "a button in a keypad has a corner, or a place in its row" {
  scene = Scene(grid("button", 3, 3))
  expect describe(scene, "3,2") == "the middle button in the top row"
  expect describe(scene, "3,1") == "the top left button"
  expect describe(scene, "3,3") == "the top right button"
  expect describe(scene, "1,3") == "the bottom right button"
  expect describe(scene, "2,1") == "the leftmost button in the middle row"
  expect describe(scene, "2,2") == "the middle button in the middle row"
}

fn depth(line: Text?) -> Scale {
  Scale {
    name: "depth",
    low: ScaleEnd("front", "front", "the front"),
    high: ScaleEnd("back", "back", "the back"),
    line,
  }
}

fn theater(line: Text?) -> Scene {
  seats = grid("seat", 10, 10).map(seat => rescaled(seat, "level", "depth"))
  Scene(seats, Vocabulary { scales: [depth(line)] + Vocabulary {}.scales })
}

test "a scale of my own has rows only if I give it the word" {
  expect describe(theater("row"), "3,9")
    == "the second seat from the right in the third row from the front"
  expect describe(theater("row"), "1,1") == "the front left seat"
  expect describe(theater(none), "3,9")
    == "the third seat from the front in the second column from the right"
  expect describe(theater(none), "1,1") == "the front seat in the leftmost column"
}

test "a line takes the form that a comparison would" {
  var vocabulary = Vocabulary {}
  scale_of(edit vocabulary, "size").line = "set"
  cups = List.filled_by(7, at => measured(object("{at}", "cup"), "size", [1, 1, 2, 2, 3, 4, 4][at]))
  expect phrases(cups, vocabulary)[4] == "the cup in the second largest set"
}

test "at equal effort, the earlier scale's line is named" {
  var vocabulary = Vocabulary {}
  vocabulary.scales.reverse()
  expect describe(Scene(grid("key", 3, 2), vocabulary), "2,1")
    == "the middle key in the left column"
}

test "attributes narrow a comparison, but not the count of rows" {
  var buttons = grid("button", 5, 5)
  for edit button in buttons {
    if button.measures.all(each => 1.0 < each.1 < 5.0) { button.attributes = [("color", "red")] }
    if button.id == "5,1" { button.attributes = [("color", "green")] }
  }

  scene = Scene(buttons, without_middles())
  expect describe(scene, "5,1") == "the green button"
  expect describe(scene, "4,2") == "the top left red button"
  expect describe(scene, "3,2") == "the leftmost red button in the third row from the bottom"
  expect describe(scene, "4,3") == "the top red button in the third column from the left"
}

fn on(panel: Str, buttons: [Object]) -> List<Object> {
  buttons.map(button => Object { ..button, relations: [("on", panel)] }) + [object(panel, panel)]
}

test "rows are counted among the objects that have the landmark, which is never indefinite" {
  buttons = grid("button", 4, 3)
  scene = Scene(
    on("red panel", buttons[..6]) + on("blue panel", buttons[6..]) + [object("x", "green button")]
  )
  expect describe(scene, "2,2") == "the middle button in the top row on the red panel"
  expect describe(scene, "2,1") == "the top left button on the red panel"
  expect describe(scene, "1,1") == "the bottom left button on the red panel"
}

test "a landmark may be needed only to rule out an object that spoils the rows" {
  objects = on("panel", grid("gray button", 3, 3))
  expect describe(Scene(objects), "3,2") == "the middle button in the top row"
  expect describe(Scene(objects + [object("x", "green button")]), "3,2")
    == "the middle button in the top row on the panel"
}

fn keys(third_level: F64) -> List<Text> {
  var vocabulary = Vocabulary {}, objects = List<Object>()
  scale_of(edit vocabulary, "level").tolerance = 0.5
  for at, level in [2.0, 2.1, third_level, 1.0, 1.1, 0.9] {
    objects.push(Object {
      id: "{at}",
      kind: "key",
      measures: [("level", level), ("across", F64(1 + at % 3 * 2))],
    })
  }

  phrases(objects, vocabulary)[..2]
}

test "a row may be uneven within the tolerance, but may not run into the next" {
  expect keys(1.9) == ["the top left key", "the middle key in the top row"]
  expect keys(1.55) == ["the top key in the leftmost column", "the top key in the middle column"]
}

test "a row and a column are both named where ties hide any place within either" {
  tiles = grid("tile", 3, 3)
  twins =
    tiles.filter(tile => tile.id != "2,2").map(tile => Object { ..tile, id: "{tile.id} twin" })
  var said = phrases(tiles + twins)
  expect said.remove(4) == "the tile in the middle row and the middle column"
  expect said == List.filled(16, "?")
}

test "three lines are all named where ties hide any place within two" {
  var crates = List<Object>()
  for layer in 1..=3 {
    for crate in grid("crate", 3, 3) {
      for twin in 0..if layer == 2 and crate.id == "2,2" { 1 } else { 2 } {
        crates.push(measured(Object { ..crate, id: "{crate.id},{layer} {twin}" }, "depth", layer))
      }
    }
  }

  scene = Scene(crates, Vocabulary { scales: Vocabulary {}.scales + [depth("layer")] })
  expect describe(scene, "2,2,2 0")
    == "the crate in the middle row, the middle column and the second layer from the front"
}

test "an object has a corner only if it's at both ends, and its lookalikes form rows and columns" {
  expect phrases(grid("key", 2, 3)[1..]) == [
    "the left key in the bottom row",
    "the bottom right key",
    "the leftmost key",
    "the middle key in the top row",
    "the top right key",
  ]

  staggered = [placed("key", 2, 1), placed("key", 2, 3), placed("key", 1, 2), placed("key", 1, 4)]
  expect phrases(staggered)[..2] == ["the leftmost key", "the second key from the right"]
}

test "a landmark may have a corner, other is among those in the row, and a row isn't a landmark" {
  keys = [object("a", "key", [("in", "3,1")]), object("b", "key", [("in", "1,2")])]
  scene = Scene(grid("locker", 3, 2) + keys, without_middles())
  var conversation = Conversation()
  expect conversation.mention(scene, "a") == "the key in the top left locker"
  expect conversation.mention(scene, "2,1") == "the left locker in the second row from the bottom"
  expect conversation.mention(scene, "2,2") == "the other locker in the second row from the bottom"
  expect conversation.mention(scene, "2,2") == "it"
  expect describe(scene, "2,1", max_landmarks: 0)
    == "the left locker in the second row from the bottom"
}

test "a landmark's corner may count the object being described" {
  var buttons = grid("button", 3, 3)
  buttons[4].relations = [("wired to", "3,1")]
  buttons[5].relations = [("wired to", "1,1")]
  buttons[3].relations = [("wired to", "1,1")]
  buttons[1].relations = [("wired to", "1,1")]
  expect phrases(buttons)[4] == "the button wired to the top left button"
}

test "at equal effort, a phrase with no row or corner wins" {
  var buttons = grid("button", 2, 2)
  buttons[2].relations = [("by", "red")]
  (article, expected) = each(("a", "the button by a lamp"), ("the", "the button by the red lamp"))
  lamps = [Object { ..object("red", "red lamp"), article }, object("tan", "tan lamp")]
  expect phrases(buttons + lamps)[2] == expected
}

test "at equal effort, a landmark's corner counts against a phrase" {
  var keys = List.filled_by(7, at => measured(object("{at}", "key", [("in", "1,1")]), "size", at))
  keys[3].relations = [("in", "2,1")]
  expect phrases(keys + grid("locker", 2, 2))[3] == "the fourth smallest key"
}

test "at equal effort, a corner wins over a row" {
  buttons = grid("button", 3, 2)
  scene = Scene(on("panel", buttons) + [placed("button", 1, 0), placed("button", 1, 3)])
  expect describe(scene, "3,1") == "the top left button on the panel"
}

test "a chain of landmarks wins over a row for as long as it takes no more effort" {
  length = each(0..7)
  var objects = grid("button", 5, 5) + [object("0", "floor")]
  for at in 1..=length { objects.push(object("{at}", "box", [("on", "{at - 1}")])) }
  objects[12].relations = [("on", "{length}")]
  objects.push(object("spare", "box"))
  for edit each in objects { each.article = "the" }  // This rules out "on a box".
  expect describe(Scene(objects, without_middles()), "3,3")
    == if length < 5 {
      "the button on {"the box on ".repeat(length)}the floor"
    } else {
      "the third button from the left in the third row from the bottom"
    }
}

test "an object with no measures spoils the rows, but not the corners of those unlike it" {
  expect phrases(grid("gray button", 3, 3) + [object("x", "red button")]) == [
    "the bottom left gray button",
    "?",
    "the bottom right gray button",
    "?",
    "?",
    "?",
    "the top left gray button",
    "?",
    "the top right gray button",
    "the red button",
  ]
}
