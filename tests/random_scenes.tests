// Checks the package's rules on the text of its phrases, in random scenes and conversations.

import random { Rng }
import refer { Ambiguous, Conversation, Object, Scene, Vocabulary }
import ./listener { Comparison, Heard, Listener, Part, hear, is_related }

fn pick(edit rng: Rng, words: Str) -> Text {
  rng.choice(words.words().list()) else panic("there's a word to pick")
}

// Each scene has its own odds, so that some have only relations to go by, and some only measures.
fn random_objects(edit rng: Rng) -> List<Object> {
  count = 1 + rng.below(9)
  kinds = ["box", "box cup", "box box box cup cup mug lamp"][rng.below(3)]
  attribute_odds = rng.float()
  spread = [10, 30][rng.below(2)]
  measure_odds = [0.0, 0.9, 1.0][rng.below(3)]
  relation_odds = rng.float() / 2.0
  var objects = List<Object>()
  for at in 0..count {
    var object = Object { id: "{at}", kind: pick(edit rng, kinds) }
    if object.kind == "mug" { object.also.push("cup") }
    for (name, words) in [("color", "red gold"), ("material", "tin gold"), ("age", "old")] {
      if rng.chance(attribute_odds) { object.attributes.push((name, pick(edit rng, words))) }
    }

    for scale in ["size", "across"] {
      if rng.chance(measure_odds) { object.measures.push((scale, F64(rng.below(spread) - 5))) }
    }

    for to in 0..count {
      if to != at and rng.chance(relation_odds) {
        object.relations.push((pick(edit rng, "on on near near above"), "{to}"))
      }
    }

    objects.push(object)
  }

  objects
}

// Measures are whole numbers, so some differences are exactly the tolerance.
fn random_vocabulary(edit rng: Rng) -> Vocabulary {
  var vocabulary = Vocabulary { preference: [pick(edit rng, "color material age")] }
  for edit scale in vocabulary.scales { scale.tolerance = [0.0, 0.0, 1.0, 2.5][rng.below(4)] }
  vocabulary
}

// Leaves out one part. That may turn "larger" into "largest", so the form is left open.
fn without(heard: Heard, at: Int) -> Heard {
  var parts = heard.parts[..at] + heard.parts[at + 1..]
  for edit part in parts {
    if part is :rank(by) { part = :rank(Comparison { ..by, among: :any_number }) }
  }

  Heard { ..heard, parts }
}

// Checks a phrase and its landmarks, and returns all that they name. `outer` has the objects that
// it's helping to describe.
fn check_phrase(listener: Listener, heard: Heard, outer: [Text]) -> List<Text> {
  meanings = listener.meanings(heard)
  expect meanings.size == 1
  expect not outer.has(meanings[0])
  var named = meanings
  for at, part in heard.parts {
    expect listener.meanings(without(heard, at)) != meanings
    if part is :other | :a(_, _) { expect outer.is_empty() }
    if part is :the(_, landmark) {
      named.append(check_phrase(listener, landmark, outer + meanings))
    }
  }

  named
}

fn by_attributes(object: Object) -> Heard {
  Heard { noun: object.kind, parts: object.attributes.map(attribute => Part.word(attribute.1)) }
}

// Says all that's true of an object, and tries that alone, with "other" and with every rank.
fn can_name(listener: Listener, object: Object, landmarks: Set<Text>, is_target: Bool) -> Bool {
  var full = by_attributes(object)
  for to in listener.objects {
    for relation in ["on", "near", "above", "below"] {
      if not is_related(object, relation, to) { continue }
      if is_target { full.parts.push(:a(relation, to.kind)) }
      if landmarks.has(to.id) { full.parts.push(:known(relation, to)) }
    }
  }

  var extras: List<Part> = if is_target { [:other] } else { [] }
  for (scale, sign) in [("size", 1.0), ("size", -1.0), ("across", 1.0), ("across", -1.0)] {
    for place in 1..=listener.objects.size { extras.push(:rank(Comparison { scale, sign, place })) }
  }

  tries = [full] + extras.map(extra => Heard { ..full, parts: full.parts + [extra] })
  tries.any(heard => listener.meanings(heard) == [object.id])
}

// Whether any phrase singles out the target, using landmarks that can be named without it.
fn has_phrase(listener: Listener, target: Object) -> Bool {
  var landmarks = Set<Text>()
  while listener.objects.first_where(
    object => object.id != target.id
      and not landmarks.has(object.id)
      and can_name(listener, object, landmarks, is_target: false)
  ) is some(found) {
    landmarks.add(found.id)
  }

  can_name(listener, target, landmarks, is_target: true)
}

fn check_conversation(edit rng: Rng) {
  objects = random_objects(edit rng)
  vocabulary = random_vocabulary(edit rng)
  tolerances = Map.of(vocabulary.scales, scale => (scale.name, scale.tolerance))
  scene = Scene(objects, vocabulary)
  memory = rng.below(4)
  var conversation = Conversation(memory), turns = List<List<Text>>()
  for _ in 0..8 {
    target = objects[rng.below(objects.size)]
    recent = turns.last_items(memory)
    listener = Listener { objects, recent: recent.flat_map(named => named), tolerances }
    was_just_named = recent.last() is some(named) and named[0] == target.id
    phrase = conversation.mention(scene, target.id) catch Ambiguous(report) {
      expect not was_just_named and not has_phrase(listener, target)
      expect report.lookalikes
        == listener.meanings(by_attributes(target)).filter(id => id != target.id)
      continue
    }

    expect (phrase == "it") == was_just_named
    if was_just_named {
      turns.push([target.id])
      continue
    }

    heard = hear(phrase)
    expect listener.meanings(heard) == [target.id]
    if listener.meanings(by_attributes(target)) == [target.id] {
      expect heard.parts.all(part => part is :word(_) | :other)
    }

    turns.push(check_phrase(listener, heard, []))
  }
}

test "a listener finds the object from its phrase, or no phrase would do" (seed: u64) {
  var rng = random.new(seed)
  for _ in 0..5 { check_conversation(edit rng) }
}
