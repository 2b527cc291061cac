import refer { Conversation, Object, Scale, ScaleEnd, Scene, Vocabulary, describe }
import ./helpers { lined_up, measured, object, phrases, without_lines }

test "a comparison gives way to a kind that it would sound like" {
  glove = Object { id: "a", kind: "Left glove" }
  expect phrases([glove] + lined_up("across", ["glove", "glove", "box", "box"]))
    == ["the Left glove", "the leftmost glove", "the right glove", "the left box", "the right box"]
  expect phrases([Object { id: "a", kind: "top shelf" }] + lined_up("level", ["shelf", "shelf"]))
    == ["the top shelf", "the bottom shelf", "the second shelf from the bottom"]
}

test "an ordinal gives way to an attribute that it would sound like" {
  prize = Object { id: "a", kind: "cup", attributes: [("prize", "second largest")] }
  boxes = lined_up("size", List.filled(4, "box"))
  expect phrases(boxes + [prize])[2] == "the second largest box"
  prize_box = measured(Object { ..prize, kind: "box" }, "size", -1)
  expect phrases(boxes + [prize_box])[2] == "the fourth smallest box"
}

test "other isn't said where it could be heard as an attribute" {
  (words, expected) = each(("other form", "the blue form"), ("other tray", "the other form"))
  scene = Scene([object("a", "red form"), object("b", "blue form"), object("c", words)])
  var conversation = Conversation()
  conversation.note(["a", "c"])
  expect conversation.mention(scene, "b") == expected
}

test "a relation gives way to a kind, and is still used for other objects" {
  var objects: List<Object> = [
    Object { id: "toy", kind: "jack in the box" },
    object("a", "jack", [("in", "box")]),
    object("b", "jack"),
    object("c", "ball", [("in", "box")]),
    object("d", "ball"),
    object("box", "box"),
  ]

  expect phrases(objects)
    == ["the jack in the box", "the jack in a box", "?", "the ball in the box", "?", "the box"]
}

test "where two relations would sound the same, neither is used" {
  objects = [
    Object { id: "a", kind: "tv stand", relations: [("by", "door"), ("on", "rug")] },
    Object { id: "b", kind: "tv stand" },
    object("c", "tv", [("stand by", "door")]),
    object("d", "tv"),
    object("door", "door"),
    object("rug", "rug"),
  ]

  expect phrases(objects)[..4] == ["the tv stand on the rug", "?", "?", "?"]
}

test "words that a phrase only has in common with others are still used" {
  others = [Object { id: "a", kind: "top hat" }, object("b", "second floor"), object("c", "top")]
  expect phrases(lined_up("level", List.filled(4, "shelf")) + others)[..4] == [
    "the bottom shelf",
    "the second shelf from the bottom",
    "the second shelf from the top",
    "the top shelf",
  ]
}

test "an article of the is never said of one of several objects" {
  floor = Object { ..object("x", "red floor"), article: "the" }
  objects = [object("a", "bowl", [("on", "x")]), object("b", "bowl"), floor]
  expect phrases(objects)[0] == "the bowl on the floor"
  expect phrases(objects + [object("y", "floor")])[0] == "the bowl on the red floor"
}

test "an article of the doesn't stop another landmark of its kind from being used" {
  rugs = [Object { ..object("x", "rug"), article: "the" }, object("y", "rug")]
  (first, second) = each(("x", "y"), ("y", "x"))
  bowls = [object("a", "bowl", [("on", first), ("on", second)]), object("b", "bowl")]
  expect phrases(bowls[..] + rugs)[0] == "the bowl on a rug"
}

test "only one end of one scale is counted from each place" {
  depth = Scale {
    name: "depth",
    low: ScaleEnd("inner", "innermost", "the end"),
    high: ScaleEnd("outer", "outermost", "the end"),
  }

  expect phrases(lined_up("depth", List.filled(4, "box")), Vocabulary { scales: [depth] })[1..3]
    == ["the second box from the end", "the second outermost box"]
}

test "a comparison gives way to an object's other nouns" {
  mitten = Object { id: "a", kind: "mitten", also: ["left glove"] }
  expect phrases([mitten] + lined_up("across", ["glove", "glove"]))[1] == "the leftmost glove"
}

test "a relation that gives way for the object is still used for its landmark" {
  objects = [
    object("a", "jack", [("in", "box"), ("near", "c")]),
    object("b", "jack", [("near", "d")]),
    object("c", "ball", [("in", "box")]),
    object("d", "ball"),
    Object { id: "box", kind: "box", article: "the" },
    Object { id: "toy", kind: "jack in the box" },
  ]

  expect phrases(objects)[0] == "the jack near the ball in the box"
}

test "a list of landmarks gives way to a kind that has a comma" {
  places: List<(Text, Text)> = [("by", "door"), ("under", "lamp"), ("on", "rug")]
  title = "table by the door, under the lamp and on the rug"
  var objects: List<Object> = [Object { id: "painting", kind: title }, object("t", "table", places)]
  for (_, id) in places {
    objects.push(object(id, id))
    objects.push(object("not {id}", "table", places.filter(place => place.1 != id)))
  }

  expect phrases(objects)[..2]
    == ["the {title}", "the table under the lamp, on the rug and by a door"]
}

test "a landmark that gives way doesn't count toward max_landmarks" {
  scene = Scene([
    Object { id: "toy", kind: "jack in the box" },
    object("a", "jack", [("in", "box")]),
    object("b", "jack"),
    object("box", "box"),
  ])
  expect describe(scene, "a", max_landmarks: 0) == "the jack in a box"
}

fn drawers() -> List<Object> {
  [object("upper", "top drawer"), object("lower", "bottom drawer")]
}

test "a drawer's attribute leaves a shelf its comparison, as an object or a landmark" {
  boxes = [object("a", "box", [("on", "1")]), object("b", "box", [("on", "2")])]
  expect phrases(drawers() + lined_up("level", ["shelf", "shelf"]) + boxes) == [
    "the top drawer",
    "the bottom drawer",
    "the bottom shelf",
    "the top shelf",
    "the box on the bottom shelf",
    "the box on the top shelf",
  ]
  expect phrases(drawers() + lined_up("level", List.filled(4, "shelf")))[2..] == [
    "the bottom shelf",
    "the second shelf from the bottom",
    "the second shelf from the top",
    "the top shelf",
  ]
  expect phrases(drawers()[..1] + lined_up("level", ["shelf", "shelf"]))[2] == "the top shelf"
}

test "a door's attribute doesn't make the left cup the leftmost" {
  doors = [object("a", "left door"), object("b", "right door")]
  expect phrases(lined_up("across", ["cup", "cup"]) + doors)[..2]
    == ["the left cup", "the right cup"]
}

test "a tray's attribute leaves a box its other" {
  scene = Scene([object("tray", "other tray"), object("red", "red box"), object("plain", "box")])
  var conversation = Conversation()
  expect conversation.mention(scene, "red") == "the red box"
  expect conversation.mention(scene, "plain") == "the other box"
}

test "a comparison gives way to an object that has its word and its noun" {
  mug = Object { ..measured(object("mug", "left mug"), "across", 2), also: ["cup"] }
  expect phrases([measured(object("cup", "cup"), "across", 1), mug])
    == ["the leftmost cup", "the mug"]
  shelves = [
    measured(object("a", "top shelf"), "level", 1),
    measured(object("b", "shelf"), "level", 2),
  ]
  expect phrases(shelves) == ["the top shelf", "the second shelf from the bottom"]
}

test "an attribute stays to keep a comparison clear, if no other phrase will do" {
  boxes = [
    measured(object("a", "old red box"), "level", 2),
    measured(object("b", "top blue box"), "level", 1),
    measured(object("c", "old red box"), "level", 1),
    measured(object("d", "old red box"), "level", 1),
  ]

  expect phrases(boxes)[0] == "the box in the top row"
  expect phrases(boxes[..3], without_lines())[0] == "the second old box from the bottom"
  cups = [object("x", "cup", [("on", "a")]), object("y", "cup", [("on", "b")])]
  expect phrases(boxes[..] + cups, without_lines()) == [
    "the top old box",
    "the top box",
    "?",
    "?",
    "the cup on the top old box",
    "the cup on the top box",
  ]
}

test "an attribute stays to keep the word other clear, if no other phrase will do" {
  scene = Scene([object("a", "red box"), object("b", "red box"), object("c", "other box")])
  var conversation = Conversation()
  conversation.note(["a", "c"])
  expect conversation.mention(scene, "b") == "the other red box"
}

test "a landmark stays where it turns a word that's misheard into one that isn't" {
  var boxes = lined_up("size", List.filled(3, "box"))
  for at in 1..3 { boxes[at].relations.push(("on", "rug")) }
  boxes[0].attributes = [
    ("look", "largest"),
    ("look", "second smallest"),
    ("look", "third smallest"),
  ]
  expect phrases(boxes + [object("rug", "rug")])[2] == "the larger box on the rug"
}

test "two relations clash whatever has the attributes before them" {
  objects = [
    Object { ..object("a", "red tv", [("by", "door")]), kind: "tv stand" },
    Object { ..object("b", "red tv"), kind: "tv stand" },
    Object { id: "c", kind: "tv stand", relations: [("by", "door")] },
    object("d", "tv", [("stand by", "door")]),
    object("door", "door"),
  ]

  expect phrases(objects)[0] == "?"
}
