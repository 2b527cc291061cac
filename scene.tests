import ./vocabulary { ScaleEnd }

test "two objects can't share an id" {
  objects = [Object { id: "a", kind: "box" }, Object { id: "a", kind: "cup" }]
  expect Scene(objects) fails :duplicate_id("a")
}

test "a blank word is refused, since nobody could hear it" {
  blank = each("", " \t", "\u{a0}", "\u{200b}", "\u{ad} \u{0}")
  object = each(
    Object { id: "a", kind: blank },
    Object { id: "a", kind: "box", also: [blank] },
    Object { id: "a", kind: "box", attributes: [("color", blank)] },
  )
  expect Scene([object]) fails :blank_word("a")
}

test "words that differ only in case or spacing are one word" {
  kind = each(" TV  set", "TV\u{a0}set")
  scene = Scene([Object { id: "a", kind }, Object { id: "b", kind: "tv set" }])
  expect scene.things.all(thing => thing.kind == "TV set")
}

test "attributes are kept in order of preference, with unlisted ones last" {
  box = Object {
    id: "a",
    kind: "box",
    attributes: [("age", "old"), ("size", "large"), ("color", "red")],
  }

  scene = Scene([box], Vocabulary { preference: ["color", "size"] })
  expect scene.things[0].adjectives.map(adjective => adjective.word) == ["red", "large", "old"]
}

fn measured(take measures: List<(Text, F64)>) -> Object {
  Object { id: "a", kind: "box", measures }
}

fn length() -> Scale {
  Scale {
    name: "length",
    low: ScaleEnd("shorter", "shortest"),
    high: ScaleEnd("longer", "longest"),
  }
}

test "a measure is a single finite number on a known scale" {
  expect Scene([measured([("girth", 1.0)])]) fails :unknown_scale("girth")
  expect Scene([measured([("size", 1.0), ("size", 2.0)])]) fails :bad_measure("a", "size")
  expect Scene([measured([("size", each(0.0 / 0.0, F64.infinity()))])]) fails :bad_measure(
    "a",
    "size",
  )
}

test "a scale needs its own name, and a tolerance of 0 or more" {
  expect Scene([], Vocabulary { scales: [length(), length()] }) fails :duplicate_scale("length")
  scale = Scale { ..length(), tolerance: each(-1.0, 0.0 / 0.0) }
  expect Scene([], Vocabulary { scales: [scale] }) fails :bad_tolerance("length")
}

test "a blank word for a scale's lines is refused, whether or not anything is measured" {
  scale = Scale { ..length(), line: each("", " \t", "\u{200b}") }
  objects = List.filled(each(0, 1), measured([("length", 1.0)]))
  expect Scene(objects, Vocabulary { scales: [scale] }) fails :blank_word("length")
}

test "only level and across have a word for their lines, unless one is given" {
  scales = Vocabulary {}.scales + [length()]
  expect scales.filter_map(scale => scale.line.map(word => "{scale.name}: {word}"))
    == ["level: row", "across: column"]
}

test "a blank word for a scale's middle is refused, whether or not anything is measured" {
  scale = Scale { ..length(), middle: each("", " \t", "\u{200b}") }
  objects = List.filled(each(0, 1), measured([("length", 1.0)]))
  expect Scene(objects, Vocabulary { scales: [scale] }) fails :blank_word("length")
}

test "only level and across have a word for their middle, unless one is given" {
  scales = Vocabulary {}.scales + [length()]
  expect scales.filter_map(scale => scale.middle.map(word => "{scale.name}: {word}"))
    == ["level: middle", "across: middle"]
}

test "scales share a word for their middle however it's spelled, but not with an end" {
  (word, sharing) = each<(Text, List<Int>)>((" MIDDLE", [2]), ("medium", [1, 1]), ("Top", [1]))
  var vocabulary = Vocabulary {}
  edit size =
    vocabulary.scales.first_where(scale => scale.name == "size") else panic("it's built in")
  size.middle = word
  scene = Scene([measured([("size", 1.0), ("level", 1.0)])], vocabulary)
  expect scene.middles.map(middle => middle.directions.size) == sharing
}

test "a word that two scales share belongs to the first" {
  var vocabulary = Vocabulary {}
  vocabulary.scales.push(length())
  scene = Scene([measured([("length", 1.0), ("height", 1.0)])], vocabulary)
  expect scene.directions.map(each => each.words.of_two) == ["shorter", "taller", "longer"]
}

test "a relation needs some words, and another object in the scene" {
  lamp = Object { id: "lamp", kind: "lamp" }
  box = Object { id: "box", kind: "box" }
  expect Scene([Object { ..box, relations: [("near", "lamp")] }]) fails :unknown_landmark("lamp")
  expect Scene([Object { ..box, relations: [("near", "box")] }]) fails :related_to_itself("box")
  expect Scene([lamp, Object { ..box, relations: [("", "lamp")] }]) fails :blank_word("box")
}

test "a relation implies its converse, if it has one" {
  box = Object {
    id: "box",
    kind: "box",
    relations: [("Near", "lamp"), ("below", "lamp"), ("facing", "lamp")],
  }

  scene = Scene([box, Object { id: "lamp", kind: "lamp", relations: [("near", "box")] }])
  expect scene.things[1].relations[0] == ["near", "above"]
}

type Relation = over | under | above | below | near

test "a scene has just the relations that follow from those given" (
  pairs: List<(Relation, Relation)>,
  given: Relation,
) {
  converses: List<(Text, Text)> = pairs.map(((one, other)) => ("{one.name}", "{other.name}"))
  box = Object { id: "box", kind: "box", relations: [(given.name, "lamp")] }
  scene = Scene([box, Object { id: "lamp", kind: "lamp" }], Vocabulary { converses })

  var there = Set.of(["{given.name}"]), back = Set<Text>()
  for _ in 0..2 * Relation.all.size {
    for (one, other) in converses + converses.map(pair => (pair.1, pair.0)) {
      if there.has(one) { back.add(other) }
      if back.has(one) { there.add(other) }
    }
  }

  expect Set.of(scene.things[0].relations[1]) == there
  expect Set.of(scene.things[1].relations.get(0) else []) == back
}

table Casing | text: Str {
  lower      | "top"
  title      | "Top"
  upper      | "TOP"
}

test "a word keeps its spelling, whatever other jobs it has" (casings: [Casing; 6]) {
  words = casings.map(each => each.text)
  [noun, article, pronoun, adjective, relation, origin] = words else panic("there are six words")
  object = Object {
    id: "a",
    kind: noun,
    article,
    pronoun,
    attributes: [("grade", adjective)],
    measures: [("length", 1.0)],
    relations: [(relation, "b")],
  }

  scale = Scale { ..length(), low: ScaleEnd("least", "least", origin) }
  scene = Scene([object, Object { id: "b", kind: "Least" }], Vocabulary { scales: [scale] })
  thing = scene.things[0]
  expect thing.kind == noun and thing.article == article and thing.pronoun == pronoun
  expect thing.adjectives[0].word == adjective and thing.relations[1] == [relation]
  expect scene.directions[0].words == scale.low
}
