import refer { Ambiguous, NotInView, Object, Scene, Vocabulary, describe }
import ./helpers { object, phrases }

fn box(id: Str, size: Str, color: Str) -> Object {
  Object { id, kind: "box", attributes: [("color", color), ("size", size)] }
}

test "the only object of its kind needs no attribute" {
  scene = Scene([box("a", "large", "red"), Object { id: "b", kind: "cup" }])
  expect describe(scene, "a") == "the box"
}

test "the preferred attribute is used when either would do" {
  boxes = [box("a", "large", "red"), box("b", "small", "blue")]
  expect describe(Scene(boxes, Vocabulary { preference: ["color", "size"] }), "a") == "the red box"
  expect describe(Scene(boxes, Vocabulary { preference: ["size"] }), "a") == "the large box"
}

test "a preferred attribute is dropped when a later one makes it needless" {
  boxes = [box("a", "large", "red"), box("b", "small", "blue"), box("c", "small", "red")]
  expect describe(Scene(boxes, Vocabulary { preference: ["color", "size"] }), "a")
    == "the large box"
}

test "words are said in the word order, and not the order of preference" {
  boxes = [box("a", "large", "red"), box("b", "large", "blue"), box("c", "small", "red")]
  expect describe(Scene(boxes, Vocabulary { preference: ["color"] }), "a") == "the large red box"
  expect describe(Scene(boxes, Vocabulary { word_order: ["size"] }), "a") == "the red large box"
}

test "twins are reported as ambiguous" {
  scene = Scene([box("a", "large", "red"), box("b", "Large", "RED"), box("c", "small", "red")])
  expect describe(scene, "a") fails Ambiguous { id: "a", lookalikes: ["b"] }
}

test "a word fits whichever attribute it belongs to" {
  scene = Scene([
    Object { id: "a", kind: "candle", attributes: [("color", "orange")] },
    Object { id: "b", kind: "candle", attributes: [("scent", "orange"), ("color", "white")] },
  ])
  expect describe(scene, "a") fails Ambiguous { id: "a", lookalikes: ["b"] }
  expect describe(scene, "b") == "the white candle"
}

test "an object's other nouns make it a rival" {
  scene = Scene([
    Object { id: "a", kind: "cup", attributes: [("color", "white")] },
    Object { id: "b", kind: "mug", also: ["cup"] },
  ])
  expect describe(scene, "a") == "the white cup"
  expect describe(scene, "b") == "the mug"
}

test "an id that isn't in the scene is refused" {
  expect describe(Scene([]), "a") fails NotInView { id: "a" }
}

test "a noun of several words sounds the same as those words given apart" {
  cup = Object { id: "a", kind: "iced coffee cup" }
  plainer: List<Object> = [object("c", "iced cup"), object("d", "coffee cup")]
  expect phrases([cup, object("b", "iced coffee cup")] + plainer) == ["?", "?", "?", "?"]
  expect phrases([cup, object("b", "cup")]) == ["the iced coffee cup", "the cup"]
}

test "an attribute of several words sounds the same as those words given apart" {
  plainer: List<Object> = [object("c", "dark box"), object("d", "red box")]
  whole = Object { id: "a", kind: "box", attributes: [("color", "dark red")] }
  expect phrases([whole, object("b", "dark red box")] + plainer) == ["?", "?", "?", "?"]
}

fn glass(id: Str, kind: Str, look: Str) -> Object {
  Object { id, kind, attributes: [("look", look)] }
}

test "words sound the same though they're split in two different places" {
  plainer: List<Object> = [glass("c", "wine glass", "blue"), object("d", "glass")]
  expect phrases([glass("a", "wine glass", "red"), glass("b", "glass", "red wine")] + plainer)
    == ["?", "?", "the blue wine glass", "?"]
}

test "words sound the same whatever their case" {
  cups = [Object { id: "a", kind: "Coffee cup" }, object("b", "coffee cup"), object("c", "cup")]
  expect phrases(cups) == ["?", "?", "?"]
}

test "words that only overlap aren't taken to be the same" {
  expect phrases([
    glass("a", "wine glass", "red"),
    glass("b", "bottle", "red wine"),
    object("c", "glass"),
    glass("d", "wine glass", "blue"),
  ]) == ["the red wine glass", "the bottle", "the glass", "the blue wine glass"]
}

test "an attribute that's given twice can be heard twice" {
  expect phrases([glass("a", "box", "bye bye"), object("b", "bye bye box")]) == ["?", "?"]
}

test "a word that an object gains can make it sound like a third object" {
  boxes = [
    glass("a", "box", "very dark"),
    glass("b", "box", "dark red"),
    object("c", "very dark box"),
    object("d", "dark red box"),
  ]
  var both = copy boxes[0]
  both.attributes.push(("look", "red"))
  scene = Scene([Object { ..both, id: "e" }] + boxes)
  expect describe(scene, "b") fails Ambiguous { id: "b", lookalikes: ["e", "d"] }
}

test "a word of an object's other noun makes it a rival, but isn't said of it" {
  mug = Object { id: "a", kind: "mug", also: ["coffee cup"] }
  objects = [mug, object("b", "mug"), object("c", "coffee cup"), object("d", "cup")]
  expect phrases(objects) == ["?", "?", "?", "?"]
  expect phrases(objects[..] + [Object { id: "e", kind: "coffee mug" }])
    == ["?", "?", "?", "?", "?"]
}

test "a noun doesn't sound like attributes that have a noun after them" {
  objects = [Object { id: "a", kind: "red wine" }, object("b", "red wine box")]
  expect phrases(objects) == ["the red wine", "the box"]
}

test "an invisible character, or a space after a comma, doesn't tell two objects apart" {
  (one, other) = each(("red", "red\u{200b}"), ("red", "\u{feff}red"), ("red, tall", "red,tall"))
  expect phrases([glass("a", "glass", one), glass("b", "glass", other)]) == ["?", "?"]
}

test "flags that differ only in their tag characters look different" {
  england = "\u{1f3f4}\u{e0067}\u{e0062}\u{e0065}\u{e006e}\u{e0067}\u{e007f}"
  wales = "\u{1f3f4}\u{e0067}\u{e0062}\u{e0077}\u{e006c}\u{e0073}\u{e007f}"
  expect phrases([glass("a", "glass", england), glass("b", "glass", wales)])
    == ["the {england} glass", "the {wales} glass"]
}

test "a hyphen makes another word than a space does" {
  expect phrases([glass("a", "cup", "dark-red"), glass("b", "cup", "dark red")])
    == ["the dark-red cup", "the dark red cup"]
}
