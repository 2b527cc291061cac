// What the random tests share.

import random { Rng }
import refer { Conversation, Object }

// Returns one of some terms, which have commas between them. Repeat a term to make it likelier.
pub fn pick(edit rng: Rng, terms: Str) -> Text {
  rng.choice(terms.split(',').list()) else panic("there's a term to pick")
}

// Returns the ids of some of the objects, each of which is taken with these odds.
pub fn some_ids(objects: [Object], odds: F64, edit rng: Rng) -> List<Text> {
  objects.filter(_ => rng.chance(odds)).map(object => object.id)
}

// Returns a conversation in which these ids were just mentioned. Two more that aren't in view are
// noted with them, since the only id in a note would be called "it" and not be described.
pub fn after_noting(ids: [Text]) -> Conversation {
  var conversation = Conversation()
  conversation.note(ids + ["out of view", "also out of view"])
  conversation
}

const invisibles: List<Text> = ["\u{0}", "\u{ad}", "\u{200b}", "\u{200e}", "\u{fe0f}", "\u{feff}"]

// Writes a term in another way that reads the same.
pub fn disguised(term: Str, edit rng: Rng) -> Text {
  var text = ""
  for char in term.chars {
    if rng.chance(0.1) { text.add(invisibles[rng.below(invisibles.size)]) }
    if char == ' ' and rng.chance(0.3) { text.add("\u{a0}\u{200b}") }
    text.add(if rng.chance(0.1) { "{char}".upper_ascii() } else { "{char}" })
  }

  text
}

// Takes out the invisible characters that `disguised` adds.
pub fn as_read(take text: Text) -> Text {
  for invisible in invisibles { text = text.replace(invisible, "") }
  text
}
