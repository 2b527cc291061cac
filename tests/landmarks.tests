import refer { Object, Scene, TooLong, Vocabulary, describe }
import ./helpers { measured, object, phrases }

test "the large red box on the top shelf" {
  shelves = List.filled_by(3, level => measured(object("s{level}", "shelf"), "level", level))
  boxes = [
    object("a", "large old red box", [("on", "s2")]),
    object("b", "small old red box", [("on", "s2")]),
    object("c", "large old blue box", [("on", "s2")]),
    object("d", "large old red box", [("on", "s1")]),
  ]

  expect phrases(shelves + boxes)[3..] == [
    "the large red box on the top shelf",
    "the small box",
    "the blue box",
    "the box on the middle shelf",
  ]
}

test "objects that could only be told apart by each other are ambiguous" {
  cups = [object("a", "cup", [("near", "x")]), object("b", "cup", [("near", "y")])]
  expect phrases(cups + [object("x", "jug"), object("y", "jug")]) == ["?", "?", "?", "?"]
}

test "a landmark can have a landmark, which is never the object being described" {
  expect phrases([
    object("a", "cup", [("near", "x")]),
    object("b", "cup", [("near", "y")]),
    object("x", "jug", [("below", "lamp")]),
    object("y", "jug"),
    object("lamp", "lamp"),
  ]) == ["the cup near the jug below the lamp", "?", "the jug below the lamp", "?", "the lamp"]
}

test "an ordinal is preferred to a long chain of landmarks" {
  var row: List<Object> = [object("0", "lamp")]
  for at in 1..=9 {
    row.push(measured(object("{at}", "box", [("to the right of", "{at - 1}")]), "across", at))
  }

  expect phrases(row)[4] == "the fourth box from the left"
  row[4].relations.push(("tied to", "0"))
  expect phrases(row)[4] == "the box tied to the lamp"

  // A low limit doesn't bring the ordinal back.
  expect describe(Scene(row), "4", max_landmarks: 0) fails TooLong { .. }
}

test "an ordinal counts only the objects at the landmark" {
  var objects: List<Object> = [object("oak", "oak shelf"), object("pine", "pine shelf")]
  for shelf in ["oak", "pine"] {
    for at in 0..4 {
      objects.push(measured(object("{shelf}{at}", "jar", [("on", shelf)]), "across", at))
    }
  }

  expect phrases(objects)[3] == "the second jar from the left on the oak shelf"
}

// Each brick is on two of the three below it, and needs both to single it out.
fn wall(rows: Int) -> Scene {
  var bricks = List.filled_by(3, at => object("0.{at}", "{["red", "tan", "gray"][at]} brick"))
  for row in 1..rows {
    for at in 0..3 {
      bricks.push(object("{row}.{at}", "brick", [
        ("on", "{row - 1}.{at}"),
        ("on", "{row - 1}.{(at + 1) % 3}"),
      ]))
    }
  }

  Scene(bricks)
}

test "a phrase with too many landmarks is refused, and isn't called ambiguous" {
  scene = wall(70)
  expect describe(scene, "2.0", max_landmarks: 6).count("brick") == 7
  expect describe(scene, "2.0", max_landmarks: 5) fails TooLong { id: "2.0", max_landmarks: 5 }
  expect describe(scene, "69.0") fails TooLong { id: "69.0", max_landmarks: 100 }
}

test "a landmark isn't singled out when its kind is enough" {
  bowls = [object("a", "bowl", [("on", "x")]), object("b", "bowl")]
  tables = [object("x", each("table", "red table")), object("y", "table")]
  expect phrases(bowls[..] + tables)[0] == "the bowl on a table"
  expect phrases(bowls[..] + tables[..1])[0] == "the bowl on the table"
}

test "an indefinite landmark fits an object by any of its nouns" {
  bowls = [object("a", "bowl", [("on", "x")]), object("b", "bowl", [("on", "y")])]
  tables = [object("x", "table"), Object { id: "y", kind: "desk", also: ["table"] }]
  expect phrases(bowls[..] + tables) == ["?", "the bowl on the desk", "?", "the desk"]
}

test "an indefinite landmark takes the right article" {
  (kind, article, expected) = each(
    ("urn", none, "the bowl on an urn"),
    ("sand", some("some"), "the bowl on some sand"),
    ("bowl", none, "the bowl on another bowl"),
  )
  bowls = [object("a", "bowl", [("on", "x")]), object("b", "bowl")]
  expect phrases(bowls[..] + [Object { id: "x", kind, article }, object("y", kind)])[0] == expected
}

test "a landmark isn't described by an indefinite that could be the object" {
  cups = [object("a", "cup", [("above", "x")]), object("b", "cup", [("above", "y")])]
  tables = [object("x", "table", [("holding", "a")]), object("y", "table")]
  expect phrases(cups[..] + tables) == ["?", "?", "the table holding a cup", "?"]
}

test "two relations that have the same converse mean the same" {
  var vocabulary = Vocabulary {}
  vocabulary.converses.push(("above", "under"))
  table_and_cat = [object("t", "table"), object("a", "cat", [("under", "t")])]
  expect phrases(table_and_cat[..] + [object("b", "cat", [("below", "t")])], vocabulary)
    == ["the table", "?", "?"]
  expect phrases(table_and_cat[..] + [object("b", "cat")], vocabulary)[1]
    == "the cat under the table"
}

test "a landmark's attribute is dropped when a second landmark makes it needless" {
  expect phrases([
    object("a", "bowl", [("on", "red"), ("under", "tall")]),
    object("b", "bowl", [("on", "red"), ("under", "short")]),
    object("c", "bowl", [("on", "blue"), ("under", "short")]),
    object("d", "bowl", [("under", "tall")]),
    object("e", "bowl", [("under", "tall")]),
    object("red", "red table"),
    object("blue", "blue table"),
    object("tall", "tall lamp"),
    object("short", "short lamp"),
  ])[0] == "the bowl on a table and under the tall lamp"
}

test "an attribute in a landmark's comparison is dropped when a second landmark makes it needless" {
  expect phrases([
    object("a", "bowl", [("by", "0"), ("by", "1"), ("under", "lamp")]),
    object("b", "bowl", [("by", "0"), ("by", "1"), ("under", "far lamp")]),
    object("c", "bowl", [("by", "0")]),
    object("d", "bowl", [("by", "2"), ("under", "lamp")]),
    object("e", "bowl", [("by", "2"), ("under", "lamp")]),
    measured(object("0", "box"), "level", 2),
    measured(object("1", "red box"), "level", 1),
    measured(object("2", "red box"), "level", 0),
    object("lamp", "lamp", [("on", "wall")]),
    object("far lamp", "lamp"),
    object("wall", "wall"),
  ])[0] == "the bowl by the top box and under the lamp on the wall"
}

test "a relation isn't spelled like an attribute that sounds the same" {
  bowls = [object("a", "bowl", [("on", "t")]), object("b", "bowl")]
  expect phrases(bowls[..] + [object("t", "table"), object("s", "ON switch")])[0]
    == "the bowl on the table"
}

test "a landmark's ordinal may count the object being described" {
  var cups = List.filled_by(5, at => measured(object("{at}", "cup"), "size", at))
  cups[0] = Object { ..cups[0], kind: "mug", also: ["cup"], relations: [("by", "1")] }
  expect phrases(cups + [object("b", "mug", [("by", "2")])])[0]
    == "the mug by the second smallest cup"
}

test "an object that lists no relations is found by the converses of another's" {
  sofa = object("sofa", "sofa", [("to the left of", "a"), ("beside", "b")])
  expect phrases([object("a", "lamp"), object("b", "lamp"), sofa])[..2]
    == ["the lamp to the right of the sofa", "the lamp beside the sofa"]
}

test "twins whose article is the can't be a landmark, though other twins can" {
  boxes: List<Object> = [object("a", "box", [("on", "x")]), object("b", "box")]
  floors: List<Object> = [object("x", "floor"), object("y", "floor")]
  expect phrases(boxes + floors)[0] == "the box on a floor"
  expect phrases(boxes + floors.map(floor => Object { ..floor, article: "the" }))[0] == "?"
}
