// Checks phrases where leaving out an attribute names another landmark, and finds the same object.

import refer { Conversation, Object, Scene }
import ./helpers {
  grid, hard_to_name, lined_up, measured, object, phrases, placed, rescaled, without_middles,
}

fn boxes() -> List<Object> {
  lined_up("level", [
    "red box",
    "red box",
    "small old blue box",
    "large new blue box",
    "large old green box",
    "large old blue box",
  ])
}

test "an attribute goes though the words that are left name another landmark" {
  (first, second) = each(("2", "6"), ("6", "2"))
  cups = [object("a", "cup", [("by", first), ("by", second)]), object("b", "cup", [("by", "1")])]
  expect phrases(boxes() + cups)[6..]
    == ["the cup by the large old blue box", "the cup by the bottom box"]
}

test "an attribute goes though that changes each landmark on the way to the object" {
  others = [
    object("a", "spoon", [("near", "x"), ("near", "y")]),
    object("b", "spoon", [("near", "z")]),
    object("x", "cup", [("by", "2")]),
    object("y", "cup", [("by", "6")]),
    object("z", "cup", [("by", "1")]),
  ]

  expect phrases(boxes() + others)[6] == "the spoon near the cup by the large old blue box"
}

fn cups_by(first: Str, second: Str, rival: Str) -> List<Object> {
  [object("a", "cup", [("by", first), ("by", second)]), object("b", "cup", [("by", rival)])]
}

test "a landmark gives up its preferred attributes if they would be misheard" {
  painting = Object { id: "painting", kind: "cup by the large old blue box" }
  expect phrases(boxes() + cups_by("2", "6", "1") + [painting])[6] == "the cup by the top box"
}

test "an attribute stays if the phrase would be misheard without it" {
  painting = Object { id: "painting", kind: each("top box", "cup by the top box") }
  expect phrases(boxes() + cups_by("2", "6", "1") + [painting])[6] == "the cup by the top red box"
}

test "an attribute stays if the object would be its own landmark without it" {
  var objects = lined_up("level", ["red box", "red box", "crate"])
  objects[2] = Object { ..objects[2], also: ["box"], relations: [("by", "x")] }
  objects.extend([
    object("other crate", "crate", [("by", "y")]),
    object("x", "cup", [("by", "2"), ("by", "3")]),
    object("y", "cup"),
  ])
  expect phrases(objects)[2] == "the crate by the cup by the top red box"
}

test "a landmark that has no phrase of its own is called by one of its other nouns" {
  var objects = lined_up("level", ["red box", "red box", "crate"]) + [object("4", "crate")]
  objects[2].also.push("box")
  objects.extend(cups_by("2", "3", "1"))
  objects[5].relations.push(("by", "4"))
  expect phrases(objects)[2..5] == ["?", "?", "the cup by the top box"]
}

test "the landmark that's said is the one that counts as mentioned" {
  var conversation = Conversation()
  conversation.note(["1", "3", "4", "5"])
  scene = Scene(boxes() + cups_by("2", "6", "1"))
  expect conversation.mention(scene, "a") == "the cup by the large old blue box"
  expect conversation.mention(scene, "2") == "the other box"
}

test "a landmark that would be described by way of itself takes the shorter phrase" {
  var objects =
    lined_up("level", ["red box", "red box", "crate"]) + [object("4", "crate", [("by", "y")])]
  objects[2] = Object { ..objects[2], also: ["box"], relations: [("by", "x")] }
  objects.extend([
    object("x", "cup", [("by", "2"), ("by", "3")]),
    object("y", "cup"),
    object("a", "spoon", [("in", "3")]),
    object("b", "spoon", [("in", "4")]),
  ])
  expect phrases(objects)[6] == "the spoon in the top box"
}

test "each of two landmarks loses its needless attribute" {
  var objects = boxes() + boxes().map(box => Object { ..box, id: "jar {box.id}", kind: "jar" })
  for (id, landmarks) in [("a", "2,6,jar 2,jar 6"), ("b", "2,6,jar 1"), ("c", "1,jar 2,jar 6")] {
    objects.push(object(id, "cup", landmarks.split(',').map(landmark => ("by", "{landmark}"))))
  }

  expect phrases(objects)[12] == "the cup by the large old blue box and by the large old blue jar"
}

test "a new landmark can make another plainer, unless that would be misheard" {
  (article, expected) = each(("a", "on a rug"), ("the", "on the red rug"))
  others = [
    object("a", "cup", [("by", "2"), ("by", "6"), ("on", "red")]),
    object("b", "cup", [("by", "2"), ("on", "tan")]),
    object("c", "cup", [("by", "6")]),
    object("d", "cup", [("by", "1"), ("on", "red")]),
    object("e", "cup", [("by", "1"), ("on", "red")]),
    Object { ..object("red", "red rug"), article },
    object("tan", "tan rug"),
  ]

  expect phrases(boxes() + others)[6] == "the cup by the large old blue box and {expected}"
}

test "a new landmark doesn't get its own phrase if that has a needless attribute" {
  var crates = boxes()
    .map(box => Object { ..rescaled(box, "level", "size"), id: "crate {box.id}", kind: "crate" })

  crates[1] = measured(Object { ..crates[1], also: ["box"] }, "level", 3)
  cups = [
    object("a", "cup", [("by", "2"), ("by", "crate 2"), ("by", "crate 6")]),
    object("b", "cup", [("by", "1"), ("by", "crate 1")]),
  ]

  said = phrases(crates + lined_up("level", ["tin box", "tin box"]) + cups)
  expect said[1] == "the larger red crate" and said[8] == "the cup by the top box"
}

const hard_name = "the no.0 no.1 no.2 no.3 no.4 no.5 no.6 no.7 no.8 no.9 no.10 no.11 box"

test "a landmark's row goes though the words that are left name another landmark" {
  objects = grid("box", 2, 3) + hard_to_name(placed("box", 1, 9))
  expect phrases(cups_by("2,3", "2,3", "1,1") + objects)[0]
    == "the cup by the rightmost box in the top row"
  expect phrases(cups_by("2,3", "1,9", "1,1") + objects)[0] == "the cup by {hard_name}"
}

test "the landmark that a row was counted by goes though the rest names another landmark" {
  var objects =
    [(1, 0), (1, 1), (2, 0), (5, 0), (5, 1)].map(((level, across)) => placed("box", level, across))
  for at in 0..3 { objects[at].relations = [("on", "rug")] }
  objects.extend([object("rug", "rug"), placed("top left box", 0, 1)])
  objects.append(hard_to_name(placed("box", 9, 0)))
  expect phrases(cups_by("2,0", "2,0", "1,0") + objects, without_middles())[0]
    == "the cup by the box in the top row on the rug"
  expect phrases(cups_by("2,0", "9,0", "1,0") + objects, without_middles())[0]
    == "the cup by {hard_name}"
}

test "an attribute stays if the landmark that's left has no rows to count" {
  var cups =
    grid("cup", 3, 3).map(cup => Object { ..cup, id: "cup {cup.id}", relations: [("by", "2,0")] })
  cups[3].relations.push(("by", "9,0"))
  others = [object("x", "cup", [("by", "1,0")]), placed("red box", 1, 0), placed("red box", 2, 0)]
  far = hard_to_name(placed("box", 9, 0))
  expect phrases(cups + others + far, without_middles())[3] == "the cup by {hard_name}"
  cups[6].relations.push(("by", "9,0"))
  expect phrases(cups + others + far, without_middles())[3]
    == "the leftmost cup in the second row from the bottom by the top red box"
}

test "a phrase with no row or corner keeps its landmark's landmark" {
  var objects = [placed("box", 1, 0), placed("box", 2, 0)].map(box => Object {
    ..box,
    relations: [("on", "rug")],
  })

  objects.append([object("rug", "rug"), placed("box", 3, 0)] + hard_to_name(placed("box", 9, 0)))
  expect phrases(cups_by("2,0", "9,0", "1,0") + objects)[0] == "the cup by the top box on the rug"
}

test "an ordinal becomes a middle once its landmark has changed" {
  far = hard_to_name(placed("box", 9, 0))
  var objects =
    List.filled_by(4, at => measured(object("{at}", "cup", [("by", "2,0")]), "across", at))
  for at in 0..3 { objects[at].relations.push(("by", "9,0")) }
  objects.extend([
    object("x", "cup", [("by", "1,0")]),
    placed("red box", 1, 0),
    placed("red box", 2, 0),
  ])
  expect phrases(objects + far)[1] == "the middle cup by {hard_name}"
}
