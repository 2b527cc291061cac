// Checks when a comparison, an ordinal or "other" gives way, in scenes where those words are
// attributes too. The scenes are small enough to list every phrase that an object could have.

import random { Rng }
import refer { Ambiguous, Object, Scene }
import ./listener { Comparison, Heard, Listener, Part }
import ./random_helpers { after_noting, some_ids }

// Returns objects on four levels, some of which have attributes such as "top" and "other".
fn boxes_with_position_words(edit rng: Rng) -> List<Object> {
  List.filled_by(2 + rng.below(5), at => {
    var object = Object { id: "{at}", kind: ["box", "box", "box", "crate", "cup"][rng.below(5)] }
    if object.kind == "crate" { object.also.push("box") }
    object.measures.push(("level", F64(rng.below(4))))
    for word in ["top", "bottom", "middle", "other", "second", "red", "old"] {
      odds = if word is "red" | "old" { 0.6 } else { 0.15 }
      if rng.chance(odds) { object.attributes.push(("look", word)) }
    }

    object
  })
}

// The words that go around some attributes and a noun, and what they mean.
data Frame { before: List<Text>, after: Text = "", parts: List<Part> }

fn frames() -> List<Frame> {
  var all: List<Frame> = [
    Frame { before: [], parts: [] },
    Frame { before: ["other"], parts: [:other] },
    Frame { before: ["middle"], parts: [:middle] },
    Frame { before: [], after: " in the middle row", parts: [:middle_line("level")] },
    Frame {
      before: ["other"],
      after: " in the middle row",
      parts: [:other, :middle_line("level")],
    },
  ]
  for (end, sign) in [("top", 1.0), ("bottom", -1.0)] {
    for at, word in [end, "second", "third", "fourth", "fifth", "sixth"] {
      rank = Comparison { scale: "level", sign, place: at + 1 }
      after = if at == 0 { "" } else { " from the {end}" }
      all.push(Frame { before: [word], after, parts: [:rank(rank)] })
      row = " in the {word} row{after}"
      all.push(Frame { before: [], after: row, parts: [:line(rank)] })
      all.push(Frame { before: ["other"], after: row, parts: [:other, :line(rank)] })
    }
  }

  all
}

fn plain(words: [Text], noun: Text) -> Heard {
  Heard { noun, parts: words.map(word => Part.word(word)) }
}

// Returns each phrase with these attributes that finds the target, unless its frame could be an
// attribute of some object that has the rest. With "from the top" after it, "second" can't be one.
fn good_phrases(listener: Listener, target: Object, words: [Text]) -> List<Text> {
  var good = List<Text>()
  for frame in frames() {
    var meant = plain(words, target.kind)
    meant.parts.extend(frame.parts)
    if listener.meanings(meant) != [target.id] { continue }
    mistaken = listener.meanings(plain(frame.before + words, target.kind))
    if frame.before.is_empty() or frame.after.starts_with(" from") or mistaken.is_empty() {
      good.push("the {(frame.before + words + [target.kind]).join(" ")}{frame.after}")
    }
  }

  good
}

fn subsets(words: [Text]) -> List<List<Text>> {
  var all: List<List<Text>> = [[]]
  for word in words { all.append(all.map(subset => subset + [word])) }
  all
}

test "a phrase gives way just where some object has its second reading" (seed: u64) {
  var rng = random.new(seed)
  for _ in 0..5 {
    objects = boxes_with_position_words(edit rng)
    recent = some_ids(objects, 0.4, edit rng)
    listener = Listener { objects, recent }
    for target in objects {
      attributes = target.attributes.map(attribute => attribute.1)
      var conversation = after_noting(recent)
      phrase = conversation.mention(Scene(objects), target.id) catch Ambiguous(_) {
        // The package counts an object's place only among its lookalikes.
        expect good_phrases(listener, target, attributes) == []
        continue
      }

      good = subsets(attributes).flat_map(subset => good_phrases(listener, target, subset))
      expect good.has(phrase)
      words = phrase.words().list()
      for at in 0..words.size {
        expect not good.has((words[..at] + words[at + 1..]).join(" "))
      }
    }
  }
}
