// Checks that the order of relations never decides whether an object has a phrase.

import random { Rng }
import refer { Ambiguous, Object, Scene, describe }
import ./helpers { called, measured, object, phrases }
import ./random_helpers { after_noting, some_ids }

// The first ship needs both of its relations, which are tried in each order.
fn ships() -> List<Object> {
  var relations: List<(Text, Text)> = [("in", "b1"), ("on", "t1")]
  if each(false, true) { relations.reverse() }
  [
    object("a", "ship", relations),
    object("b", "ship", [("in", "b2")]),
    object("c", "ship", [("on", "t2")]),
    object("b1", "bottle"),
    object("b2", "bottle"),
    object("t1", "table"),
    object("t2", "table"),
    Object { id: "model", kind: "ship in a bottle" },
  ]
}

test "two landmarks change places if the first would be misheard" {
  expect phrases(ships())[0] == "the ship on a table and in a bottle"
}

test "an object is ambiguous if its two landmarks would be misheard in either order" {
  expect phrases(ships() + [called("ship on a table")])[0] == "?"
}

// The article rules out "by a door".
fn fixtures(kinds: [Str]) -> List<Object> {
  kinds.map(kind => Object { ..called(kind), article: "the" })
}

test "a landmark takes its other relation if the first would be misheard beside the object" {
  (first, second) = each(("door", "lamp"), ("lamp", "door"))
  objects = [
    object("a", "cup", [("on", "t")]),
    object("b", "cup", [("on", "u")]),
    object("t", "table", [("by", first), ("by", second)]),
    object("u", "table"),
    called("cup on the table by the door"),
  ]

  expect phrases(objects[..] + fixtures(["door", "lamp"]))[0] == "the cup on the table by the lamp"
}

test "a landmark that's needed stays, and the one that it's misheard beside goes" {
  (first, second) = each(("door", "lamp"), ("lamp", "door"))
  objects = [
    object("a", "cup", [("on", "rug"), ("by", first), ("by", second)]),
    object("b", "cup", [("on", "rug")]),
    object("c", "cup", [("by", "door"), ("by", "lamp")]),
    called("cup on the rug and by the door"),
    called("cup by the door"),
  ]

  expect phrases(
    objects[..] + fixtures(["rug", "door", "lamp"])
  )[0] is "the cup on the rug and by the lamp" | "the cup by the lamp and on the rug"
}

// Returns tv stands, of which the first needs all of its relations to twenty doors. "Near" is
// misheard straight after "tv stand".
fn tv_stands(last_relation: Text) -> List<Object> {
  doors = List.filled_by(20, at => measured(object("door {at}", "door"), "across", at))
  var relations: List<(Text, Text)> = doors.map(door => ("near", door.id))
  relations[19].0 = last_relation
  rivals = List.filled_by(20, at => Object {
    id: "{at}",
    kind: "tv stand",
    relations: relations[..at] + relations[at + 1..],
  })

  [Object { id: "a", kind: "tv stand", relations }, object("tv", "tv", [("stand near", "door 0")])]
    + rivals
    + doors
}

test "the only one of twenty landmarks that can go first is found without trying every order" {
  expect describe(Scene(tv_stands("by")), "a").starts_with("the tv stand by a door, near the ")
}

test "where none of twenty landmarks can go first, ambiguity is found without trying every phrase" {
  set_time_limit(120s)
  expect describe(Scene(tv_stands("near")), "a") fails Ambiguous { .. }
}

// Returns ships, and the bottles and tables that they're related to. Each kind has its own odds, so
// that some have only relations to go by, and some have measures that mostly tie.
fn ships_and_landmarks(edit rng: Rng) -> List<Object> {
  var objects = List<Object>()
  for kind in ["table", "bottle", "ship"] {
    earlier = objects.size
    attribute_odds = [0.0, 0.5][rng.below(2)]
    relation_odds = 0.2 + rng.float() / 2.0
    scales = ["size", "level", "across"].filter(_ => rng.chance(0.3))
    for _ in 0..if kind == "ship" { 2 + rng.below(5) } else { 1 + rng.below(4) } {
      var made = object("{objects.size}", kind)
      for word in ["red", "old", "top"] {
        if rng.chance(attribute_odds) { made.attributes.push(("look", word)) }
      }

      for scale in scales { made = measured(made, scale, rng.below(3)) }
      for to in 0..earlier {
        relation = ["in", "in", "on", "near"][rng.below(4)]
        if rng.chance(relation_odds) { made.relations.push((relation, "{to}")) }
      }

      objects.push(made)
    }
  }

  objects
}

// Objects are shuffled too, since their order is that of the converses that they imply.
fn in_random_order(take objects: List<Object>, edit rng: Rng) -> Scene {
  for edit each in objects { rng.shuffle(edit each.relations) }
  rng.shuffle(edit objects)
  Scene(objects)
}

// Returns each run of several words in a phrase that goes from after an article to a noun.
fn possible_kinds(phrase: Str) -> List<Text> {
  words = phrase.replace(",", " ,").words().map(word => "{word}")
  var kinds = List<Text>()
  for start in 1..words.size {
    if words[start - 1] is not "the" | "a" { continue }
    for last in start + 1..words.size {
      is_noun = words[last] is "ship" | "bottle" | "table" | "row" | "column"
      if is_noun or last == words.size - 1 { kinds.push(words[start..last + 1].join(" ")) }
    }
  }

  kinds
}

// Takes away one phrase after another, by adding an object that's called by some of its words.
test "an object has a phrase in every order of the relations, or in none" (seed: u64) {
  var rng = random.new(seed)
  var objects = ships_and_landmarks(edit rng)
  id = objects[objects.size - 1].id
  conversation = after_noting(some_ids(objects, 0.1, edit rng))
  for _ in 0..12 {
    said = List.filled_by(6, _ => {
      var branch = copy conversation
      branch.mention(in_random_order(objects, edit rng), id) catch Ambiguous(_) { "?" }
    })

    expect said.count(phrase => phrase == "?") is 0 | 6
    kind = rng.choice(possible_kinds(said[0])) else return
    objects.push(Object { id: "{objects.size}", kind })
  }
}
