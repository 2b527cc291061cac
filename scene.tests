test "two objects can't share an id" {
  objects = [Object { id: "a", kind: "box" }, Object { id: "a", kind: "cup" }]
  expect Scene(objects) fails :duplicate_id("a")
}

test "a blank word is refused, since nobody could hear it" {
  blank = each("", " \t", "\u{a0}")
  object = each(
    Object { id: "a", kind: blank },
    Object { id: "a", kind: "box", also: [blank] },
    Object { id: "a", kind: "box", attributes: [("color", blank)] },
  )
  expect Scene([object]) fails :blank_word("a")
}

test "words that differ only in case or spacing are one word" {
  scene = Scene([Object { id: "a", kind: " TV  set" }, Object { id: "b", kind: "tv set" }])
  expect scene.things.all(thing => thing.kind == "TV set")
}

test "attributes are kept in order of preference, with unlisted ones last" {
  box = Object {
    id: "a",
    kind: "box",
    attributes: [("age", "old"), ("size", "large"), ("color", "red")],
  }

  scene = Scene([box], Vocabulary { preference: ["color", "size"] })
  expect scene.things[0].adjectives.map(adjective => adjective.word) == ["red", "large", "old"]
}
