import refer { Conversation, Object, Scale, ScaleEnd, Scene, Vocabulary, describe }
import ./helpers { grid, measured, object, phrases }

test "the central one of three or five rows is the middle row, and no other count has one" {
  scene = Scene(grid("button", 5, 4))
  expect describe(scene, "3,2") == "the second button from the left in the middle row"
  expect describe(scene, "4,2") == "the second button from the left in the second row from the top"
  expect describe(Scene(grid("key", 4, 2)), "3,1") == "the left key in the second row from the top"
  expect describe(Scene(grid("key", 7, 2)), "4,1")
    == "the left key in the fourth row from the bottom"
}

test "the middle row is counted whatever the attributes, and other is among those in it" {
  var buttons = grid("button", 5, 5)
  for at in 0..20 {
    if at % 5 > 0 { buttons[at].attributes = [("color", "red")] }
  }

  expect describe(Scene(buttons), "3,2") == "the leftmost red button in the middle row"

  var conversation = Conversation()
  lockers = Scene(grid("locker", 3, 2))
  expect conversation.mention(lockers, "2,1") == "the left locker in the middle row"
  expect conversation.mention(lockers, "2,2") == "the other locker in the middle row"
}

test "a middle takes the effort of a landmark, and a middle row that of two" {
  length = each(0..5)
  var objects = grid("button", 5, 5) + [object("0", "floor"), object("spare", "box")]
  for at in 1..=length { objects.push(object("{at}", "box", [("on", "{at - 1}")])) }
  objects[12].relations = [("on", "{length}")]
  for edit each in objects { each.article = "the" }  // This rules out "on a box".
  expect describe(Scene(objects), "3,3")
    == if length < 3 {
      "the button on {"the box on ".repeat(length)}the floor"
    } else {
      "the middle button in the middle row"
    }
}

test "a middle row gives way to an object that's called that, and is counted from an end" {
  other = each(Object { id: "x", kind: "middle row" }, object("x", "middle row"))
  expect phrases(grid("key", 3, 4) + [other])[4] == "the middle key in the leftmost column"
  expect phrases(grid("key", 3, 2) + [other, Object { id: "y", kind: "middle key" }])[2]
    == "the left key in the second row from the bottom"
}

// Each seat is given as its level and its depth, and has a twin that's red.
fn seat_phrases(places: [(Int, Int)], line: Text) -> List<Text> {
  depth = Scale {
    name: "depth",
    low: ScaleEnd("front", "front", "the front"),
    high: ScaleEnd("back", "back", "the back"),
    line,
    middle: "middle",
  }

  var seats = List<Object>()
  for words in ["blue seat", "red seat"] {
    for (level, far) in places {
      seats.push(measured(measured(object("{seats.size}", words), "level", level), "depth", far))
    }
  }

  // With one more of each color, neither has a middle seat.
  seats.extend([Object { ..seats[0], id: "x" }, Object { ..seats[places.size], id: "y" }])
  phrases(seats, Vocabulary { scales: Vocabulary {}.scales + [depth] })
}

test "where two scales share both words, the middle row has to be the same by each" {
  expect seat_phrases([(1, 1), (2, 2), (3, 3), (3, 3)], "row")[1]
    == "the blue seat in the middle row"
  expect seat_phrases([(1, 1), (1, 2), (1, 3), (1, 3)], "row")[1]
    == "the blue seat in the middle row"

  crossed = [(1, 1), (2, 1), (1, 2), (3, 1), (3, 1), (1, 3), (1, 3)]
  expect seat_phrases(crossed, "Row")[1..3] == [
    "the blue seat in the second row from the bottom",
    "the blue seat in the second Row from the front",
  ]
  expect seat_phrases(crossed, "layer")[1..3]
    == ["the blue seat in the middle row", "the blue seat in the middle layer"]
}

test "an object keeps its only landmark though the relation is misheard beside a middle row" {
  boxes = List.filled_by(5, at => measured(object("{at}", "box"), "level", [1, 1, 2, 3, 3][at]))
  cups = [object("a", "cup", [("on", "2")]), object("b", "cup", [("on", "0")])]
  painting = Object { id: "painting", kind: "cup on the box in the middle row" }
  expect phrases(cups[..] + boxes + [painting])[0]
    == "the cup on the box in the second row from the bottom"
}
