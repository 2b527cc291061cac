// Checks that a noun adds nothing when an object has it twice.

import random { Rng }
import refer { Ambiguous, Conversation, Object, Scene, describe }
import ./helpers { measured, next_phrases, object }
import ./random_helpers { after_noting, disguised, some_ids }

// Returns two shelves, the lower of which repeats a noun in each of several ways.
fn shelves() -> List<Object> {
  also = each<List<Text>>(
    ["shelf", "furniture"],
    ["Shelf", "furniture"],
    ["shelf"],
    ["furniture", "furniture"],
  )
  [
    Object { ..measured(object("low", "shelf"), "level", 1), also },
    measured(object("high", "shelf"), "level", 2),
  ]
}

test "a box is described on a shelf that is also a shelf" {
  boxes = [
    measured(object("a", "red box", [("on", "low")]), "size", 2),
    measured(object("b", "red box", [("on", "low")]), "size", 1),
    measured(object("c", "red box", [("on", "low")]), "size", 1),
    measured(object("d", "blue largest box"), "size", 1),
  ]

  expect describe(Scene(shelves() + boxes), "a") == "the largest red box"
}

test "a box is found to be ambiguous on a shelf that is also a shelf" {
  boxes = [object("a", "other box", [("on", "low")]), object("b", "box", [("on", "low")])]
  var conversation = Conversation()
  conversation.note(["a"])
  scene = Scene(shelves() + boxes)
  expect conversation.mention(scene, "b") fails Ambiguous { id: "b", lookalikes: ["a"] }
}

// Returns boxes on shelves. The boxes often tie, and have words that comparisons give way to, so
// that the search tries every way of counting them and their shelves.
fn boxes_on_shelves(edit rng: Rng) -> List<Object> {
  shelf_count = 1 + rng.below(3)
  List.filled_by(shelf_count + 2 + rng.below(3), at => {
    (kind, levels) = if at < shelf_count { ("shelf", 5) } else { ("box", 2) }
    var made = measured(object("{at}", kind), "level", rng.below(levels))
    made.also = ["box", "shelf", "top shelf", "furniture"]
    made.also.retain(noun => noun != kind and rng.chance(0.1))
    for word in ["top", "bottom", "middle", "other", "red"] {
      if rng.chance(0.2) { made.attributes.push(("look", word)) }
    }

    if at >= shelf_count { made.relations.push(("on", "{rng.below(shelf_count)}")) }
    made
  })
}

test "repeating any of an object's nouns changes no answer, however it's typed" (seed: u64) {
  var rng = random.new(seed)
  for _ in 0..10 {
    var objects = boxes_on_shelves(edit rng)
    conversation = after_noting(some_ids(objects, 0.4, edit rng))
    expected = next_phrases(objects, conversation)
    for edit each in objects {
      for noun in [each.kind] + each.also {
        while rng.chance(0.3) { each.also.push(disguised(noun, edit rng)) }
      }
    }

    expect next_phrases(objects, conversation) == expected
  }
}
