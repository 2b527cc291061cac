import refer { Conversation, Object, Scale, ScaleEnd, Scene, Vocabulary, describe }
import ./helpers { grid, lined_up, measured, object, phrases, placed, scale_of }

fn jars(count: Int) -> List<Object> { lined_up("across", List.filled(count, "jar")) }

test "the central one of three or five is the middle, and any other count keeps its ordinals" {
  expect phrases(jars(3)) == ["the leftmost jar", "the middle jar", "the rightmost jar"]
  expect phrases(jars(5))[1..4]
    == ["the second jar from the left", "the middle jar", "the second jar from the right"]
  expect phrases(jars(4))[1] == "the second jar from the left"
  expect phrases(jars(7))[3] == "the fourth jar from the left"
}

test "a scale has a middle only if it has the word" {
  var objects = jars(3), vocabulary = Vocabulary {}
  objects[2].measures = [("across", 10.0)]
  for at in 1..=3 {
    objects.push(measured(object("drawer {at}", "drawer"), "level", at))
  }

  for at in 1..=3 {
    objects.push(measured(object("cup {at}", "cup"), "size", at))
  }

  said = phrases(objects)
  expect (said[1], said[4], said[7])
    == ("the middle jar", "the middle drawer", "the second smallest cup")

  scale_of(edit vocabulary, "size").middle = "medium"
  expect phrases(objects, vocabulary)[7] == "the medium cup"
  scale_of(edit vocabulary, "across").middle = none
  expect phrases(objects, vocabulary)[1] == "the second jar from the left"
  scale_of(edit vocabulary, "size").middle = " "
  expect Scene(objects, vocabulary) fails :blank_word("size")
}

test "a middle is among the objects that fit the rest, and only where attributes aren't enough" {
  expect phrases(lined_up("across", [
    "red jar", "red jar", "blue jar", "red jar", "green jar",
  ]))[1..3] == ["the middle red jar", "the blue jar"]
}

test "an attribute goes if the object is in the middle without it, even by another scale" {
  var objects = lined_up("across", ["blue jar", "red jar", "red jar", "red jar", "blue jar"])
  expect phrases(objects)[2] == "the middle jar"
  for at, level in [1, 2, 3, 4, 5] { objects[at].measures.push(("level", F64(level))) }
  objects[0].measures.retain(each => each.0 != "across")
  expect phrases(objects)[2] == "the middle jar"
}

test "a tie or a missing measure on either side leaves no middle" {
  var objects = jars(5), vocabulary = Vocabulary {}
  scale_of(edit vocabulary, "across").tolerance = 0.5
  objects[4].measures = [("across", 4.25)]
  expect phrases(objects, vocabulary)[2] == "the third jar from the left"
  expect phrases(jars(3) + [object("x", "jar")])[1] == "?"
}

test "a landmark may be the middle one" {
  var objects = List<Object>()
  for at in 1..=3 {
    objects.push(measured(object("shelf {at}", "shelf"), "level", at))
    objects.push(object("box {at}", "box", [("on", "shelf {at}")]))
  }

  expect describe(Scene(objects), "box 2") == "the box on the middle shelf"
}

test "other takes less effort than a middle" {
  var conversation = Conversation()
  scene = Scene(jars(3))
  expect conversation.mention(scene, "1") == "the leftmost jar"
  expect conversation.mention(scene, "3") == "the rightmost jar"
  expect conversation.mention(scene, "2") == "the other jar"
}

test "at equal effort the lower place wins, and then the earlier scale" {
  expect phrases(lined_up("across", ["red jar", "red jar", "blue jar"]))[1] == "the right red jar"

  var vocabulary = Vocabulary {}
  scale_of(edit vocabulary, "size").middle = "medium"
  objects = jars(3).map(jar => measured(jar, "size", jar.id.to_int() else panic("it's a number")))
  expect phrases(objects, vocabulary)[1] == "the medium jar"
  vocabulary.scales.reverse()
  expect phrases(objects, vocabulary)[1] == "the middle jar"
}

test "no jar is the middle one if one is by level and another across" {
  expect phrases([placed("jar", 1, 1), placed("jar", 2, 2), placed("jar", 3, 3)])[1]
    == "the middle jar"
  crossed = [(1, 1), (2, 5), (3, 2), (4, 3), (5, 4)].map(at => placed("jar", at.0, at.1))
  expect phrases(crossed)[2..4] == ["the second jar from the left", "the second jar from the top"]
}

test "a middle gives way just to an object that has its word and its noun" {
  expect phrases(jars(3) + [object("x", "middle drawer")])[1] == "the middle jar"
  expect phrases(jars(3) + [Object { id: "x", kind: "Middle jar" }])[1]
    == "the second jar from the left"
  expect phrases(lined_up("across", ["middle jar", "jar", "jar"]))[..2]
    == ["the middle jar", "the second jar from the left"]
}

test "the end of a scale keeps its word, though an earlier scale has it for its middle" {
  reach = Scale { name: "reach", low: ScaleEnd("middle", "middle"), high: ScaleEnd("far", "far") }
  var objects = jars(5)
  for at, value in [2, 1, 2, 2, 2] { objects[at].measures.push(("reach", F64(value))) }
  expect phrases(objects, Vocabulary { scales: Vocabulary {}.scales + [reach] })[1..3]
    == ["the middle jar", "the third jar from the left"]
}

test "a middle gives way to a corner that has the same words" {
  var objects = grid("key", 2, 2) + [placed("key", 1, 3)], vocabulary = Vocabulary {}
  for at, size in [1, 2, 4, 5, 3] { objects[at].measures.push(("size", F64(size))) }
  objects[0] = measured(objects[0], "across", 3)
  scale_of(edit vocabulary, "size").middle = "top left"
  expect phrases(objects, vocabulary)[4] == "the third smallest key"
}

test "a phrase with no middle doesn't give way to one" {
  objects = [
    object("a", "middle", [("stand by", "door")]),
    object("b", "middle"),
    object("c", "stand", [("by", "door")]),
    object("door", "door"),
  ]

  expect phrases(objects[..] + jars(2))[0] == "the middle stand by the door"
}

test "an object keeps its only landmark though the relation is misheard beside a middle" {
  cups = [object("a", "cup", [("by", "2")]), object("b", "cup", [("by", "1")])]
  expect phrases(cups[..] + jars(3))[0] == "the cup by the middle jar"
  painting = Object { id: "painting", kind: "cup by the middle jar" }
  expect phrases(cups[..] + jars(3) + [painting])[0] == "the cup by the second jar from the left"
}

test "an ordinal isn't left in the middle once an attribute has gone" {
  var names = List.filled(5, "red jar")
  names[each(0, 1, 3, 4)] = "jar"
  expect phrases(lined_up("across", names))[2] == "the middle jar"
  both = "red old jar"
  objects = lined_up("across", ["red jar", both, both, both, both, "old jar", "red jar", "red jar"])
  expect phrases(objects)[3] == "the middle old jar"
}

test "two attributes go together, though there's no middle with just one" {
  expect phrases(lined_up("across", [
    "red jar", "red old jar", "red old jar", "red old jar", "old jar",
  ]))[2] == "the middle jar"
  expect phrases(lined_up("across", [
    "red jar", "red old jar", "red old jar", "red jar", "old jar",
  ]))[2] == "the middle jar"
}

test "at equal effort, a middle's place is among the objects that the finished phrase fits" {
  var vocabulary = Vocabulary {}
  scale_of(edit vocabulary, "size").middle = "medium"
  both = "red old jar"
  var objects = lined_up("across", [both, both, both, "red jar", "red jar", "jar"])
  for at, size in [2, 3, 4, 1, 5, 6] { objects[at].measures.push(("size", F64(size))) }
  expect phrases(objects, vocabulary)[1] == "the middle old jar"
}

test "a middle that takes as much effort as an ordinal wins only by its place or its scale" {
  both = "red old jar"
  var objects = lined_up("across", [
    "red jar",
    "old jar",
    both,
    both,
    both,
    "red jar",
    "old jar",
    "red jar",
    "old jar",
  ])
  expect phrases(objects[..5])[3] == "the second jar from the right"
  (scale, expected) =
    each(("size", "the second smallest jar"), ("distance", "the middle red old jar"))
  for at, value in [4, 5, 1, 2, 3, 6, 7, 8, 9] { objects[at].measures.push((scale, F64(value))) }
  expect phrases(objects)[3] == expected
}

test "a middle has the preferred attribute, though there's none with the next one too" {
  all = "red tin old jar"
  var objects =
    lined_up("across", ["old jar", "red tin jar", all, all, "red old jar", all, "tin jar"])
  objects[6].measures = objects[5].measures
  expect phrases(objects)[3] == "the middle red jar"
}
