// Checks that where a phrase has several landmarks, it's plain which noun each belongs to.

import refer { Object, Vocabulary }
import ./helpers { grid, object, phrases, scale_of }

test "it's plain which noun a second landmark belongs to" {
  said = phrases([
    object("t", "table", [("by", "door"), ("under", "lamp")]),
    object("a", "cup", [("on", "t")]),
    object("b", "cup", [("on", "u")]),
    object("u", "table", [("by", "door")]),
    object("v", "table", [("under", "lamp")]),
    object("door", "door"),
    object("lamp", "lamp"),
  ])

  expect said[0] == "the table by the door and under the lamp"
  expect said[1] == "the cup on the table that is both by the door and under the lamp"
}

test "a landmark with a landmark of its own comes last, and two of them are marked" {
  var objects: List<Object> = [
    object("a", "cup", [("on", "t"), ("under", "lamp")]),
    object("b", "cup", [("on", "u"), ("under", "lamp")]),
    object("c", "cup", [("on", "u"), ("under", "lamp")]),
    object("d", "cup", [("on", "t")]),
    object("t", "table", [("by", "door")]),
    object("u", "table"),
    object("lamp", "lamp", [("by", "door")]),
    object("door", "door"),
  ]

  expect phrases(objects)[0] == "the cup under the lamp and on the table by the door"
  objects.push(object("far lamp", "lamp"))
  objects[3].relations.push(("under", "far lamp"))
  expect phrases(objects)[0]
    == "the cup that is both on the table by the door and under the lamp by the door"
}

test "three landmarks make a list" {
  places: List<(Text, Text)> = [("by", "door"), ("under", "lamp"), ("on", "rug")]
  var objects: List<Object> = [
    object("t", "table", places),
    object("a", "cup", [("on", "t")]),
    object("b", "cup", [("on", "not door")]),
  ]
  for (_, id) in places {
    objects.push(object(id, id))
    objects.push(object("not {id}", "table", places.filter(place => place.1 != id)))
  }

  expect phrases(objects)[..2] == [
    "the table by the door, under the lamp and on the rug",
    "the cup on the table that is by the door, under the lamp and on the rug",
  ]
}

// Returns lockers, of which the three columns on the right are near a door, and four keys.
fn keys_in_lockers() -> List<Object> {
  var lockers = grid("locker", 3, 5)
  for at, edit locker in lockers {
    if at % 5 >= 2 { locker.relations = [("near", "door")] }
  }

  lockers + [
    object("door", "door"),
    object("a", "key", [("in", "2,3"), ("near", "door")]),
    object("b", "key", [("in", "2,3")]),
    object("c", "key", [("in", "2,4"), ("near", "door")]),
    object("d", "key", [("in", "1,5"), ("near", "door")]),
  ]
}

test "after a landmark's row, it's plain which noun a second landmark belongs to" {
  objects = keys_in_lockers()
  expect phrases(objects)[16..] == [
    "the key that is both in the middle locker in the middle row and near the door",
    "?",
    "the key in the second locker from the right in the middle row",
    "the key in the bottom right locker",
  ]

  var vocabulary = Vocabulary {}
  scale_of(edit vocabulary, "level").line = none
  expect phrases(objects, vocabulary)[16]
    == "the key that is both in the middle locker in the middle column and near the door"
}

test "a landmark's pair of landmarks keeps its order, though the first has a row" {
  tags = [object("x", "tag", [("on", "a")]), object("y", "tag", [("on", "b")])]
  expect phrases(keys_in_lockers() + tags)[20]
    == "the tag on the key that is both in the middle locker in the middle row and near the door"
}

test "in a list of three, a landmark that has a row comes after the plain ones" {
  var objects = keys_in_lockers() + [object("ring", "ring")]
  objects.push(Object { ..objects[16], id: "e" })
  for edit key in objects[16..20] { key.relations.push(("on", "ring")) }
  expect phrases(objects)[16]
    == "the key near the door, on the ring and in the middle locker in the middle row"
}
