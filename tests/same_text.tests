// Checks that two objects never get the same text, in scenes whose words are drawn to overlap.

import random { Rng }
import refer { Ambiguous, Object, Scene, describe }

// Cuts some words into terms at random places, and gives a few of the terms a capital.
fn cut_up(words: [Text], edit rng: Rng) -> List<Text> {
  var terms = List<Text>()
  for at, word in words {
    if at > 0 and rng.chance(0.4) {
      terms[terms.size - 1].add(" {word}")
    } else {
      terms.push(if rng.chance(0.1) { word.upper_ascii() } else { word })
    }
  }

  terms
}

// Adds an object whose attributes and kind spell out these words. For each attribute, it also adds
// an object that lacks just that one, so that the phrase needs them all.
fn add_called(edit objects: List<Object>, words: [Text], edit rng: Rng) {
  var terms = cut_up(words, edit rng)
  kind = terms.pop() else panic("there's a word for the kind")
  attributes: List<(Text, Text)> = terms.map(term => ("look", term))
  for at in 0..attributes.size {
    fewer = attributes[..at] + attributes[at + 1..]
    objects.push(Object { id: "{objects.size}", kind, attributes: fewer })
  }

  objects.push(Object { id: "{objects.size}", kind, attributes })
}

// Whether the words are some of an object's attributes, in any order, and then one of its nouns.
fn answers_to(nouns: [Text], attributes: [Text], words: Str) -> Bool {
  if nouns.any(noun => noun.lower_ascii() == words) { return true }
  for at, attribute in attributes {
    rest = words.strip_prefix("{attribute.lower_ascii()} ") else continue
    if answers_to(nouns, attributes[..at] + attributes[at + 1..], rest) { return true }
  }

  false
}

test "a phrase's words can't be put together from another object's" (seed: u64) {
  var rng = random.new(seed), objects = List<Object>()
  pool: List<Text> = ["dark", "red", "wine", "glass", "cup"]
  words = List.filled_by(2 + rng.below(4), _ => pool[rng.below(pool.size)])
  for _ in 0..2 + rng.below(2) { add_called(edit objects, words[rng.below(2)..], edit rng) }
  for edit object in objects {
    if rng.chance(0.1) {
      object.also.push(rng.sample(pool, 1 + rng.below(2)).join(" "))
    }
  }

  rng.shuffle(edit objects)
  scene = Scene(objects)
  for target in objects {
    phrase = (describe(scene, target.id) catch Ambiguous(_) { continue }).lower_ascii()
    said = phrase.trim_prefix("the ")
    fitting = objects.filter(
      object => answers_to([object.kind] + object.also, object.attributes.map(each => each.1), said)
    )
    expect fitting.map(object => object.id) == [target.id]
  }
}
