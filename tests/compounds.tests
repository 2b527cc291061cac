// Checks scenes in which one compound word leads to another.

import random { Rng }
import refer { Ambiguous, Object, Scene, describe }
import ./helpers { phrases }

// Makes an object from its terms, such as "dark red,wine", of which the last is its kind. They're
// also its id.
fn from_terms(text: Str) -> Object {
  var terms = text.split(',').list()
  kind = terms.pop() else panic("an object needs a kind")
  Object { id: text, kind, attributes: terms.map(term => ("look", "{term}")) }
}

test "a paper coffee cup is a paper cup, once the scene makes it a cup" {
  cups = ["white,paper cup", "paper,brown,coffee cup", "coffee,blue,cup"].map(from_terms)
  expect phrases(cups)[0] == "the white paper cup"
  expect phrases(cups[..2])[0] == "the paper cup"
}

test "a dark red wine is a red wine, once the scene makes it red" {
  scene = Scene(["red wine", "dark red,wine", "dark,red,box"].map(from_terms))
  expect describe(scene, "red wine") fails Ambiguous { lookalikes: ["dark red,wine"], .. }
  expect describe(scene, "dark red,wine") == "the dark red wine"
}

test "each of two hundred cups can be a cup by way of the one before" {
  cups = List.filled_by(200, at => from_terms("no.{at + 1},no.{at} cup"))
  last = [from_terms("white,no.200 cup")]
  expect phrases(last + cups)[0] == "the no.200 cup"
  expect phrases(last + cups + [from_terms("no.0,cup")])[0] == "the white no.200 cup"
}

test "a word that's gained twice can be heard twice" {
  objects = ["bye bye song", "bye bye love,song", "bye,bye,love,card"].map(from_terms)
  expect phrases(objects)[0] == "?"
}

test "words that are gained don't take a scene past max_overlaps just by chaining together" {
  colors = ["red", "white", "blue", "green"]
  pairs = colors.flat_map(one => colors.filter(each => each != one).map(other => "{one} {other}"))
  flags = each(pairs, [pairs.join(",")]).map(terms => from_terms("{terms},flag"))
  expect phrases([from_terms("red,white,blue,green,quilt")] + flags)[0] == "the quilt"
}

// A slow, plain model follows. It keeps all of an object's terms in one list, where a noun ends in
// a full stop.
type Terms = List<Text>

const long_name: List<Text> = ["very", "dark", "red", "wine", "glass"]

// Returns each run of up to `most` neighboring words in the long name.
fn runs(most: Int) -> List<Text> {
  var found = List<Text>()
  for start in 0..long_name.size {
    for end in start + 1..=min(start + most, long_name.size) {
      found.push(long_name[start..end].join(" "))
    }
  }

  found
}

// Returns each way to put some words together from these terms.
fn ways_to_say(words: Str, terms: Terms) -> List<Terms> {
  var ways = List<Terms>()
  for term in terms {
    if term == words { ways.push([term]) }
    rest = words.strip_prefix("{term} ") else continue
    ways.append(ways_to_say(rest, terms).map(way => [term] + way))
  }

  ways
}

// Objects that have the same words share each other's ways to say them, until nothing changes.
fn equated(objects: [Object]) -> List<Terms> {
  var all = objects.map(object => object.attributes.map(each => each.1) + ["{object.kind}."])
  loop {
    before = all.sum(terms => terms.size)
    for words in runs(long_name.size).flat_map(run => [run, "{run}."]) {
      shared = all.flat_map(terms => ways_to_say(words, terms)).flat_map(way => way)
      for edit terms in all {
        if ways_to_say(words, terms).is_empty() { continue }
        for term in shared { terms.push_unique(term) }
      }
    }

    if all.sum(terms => terms.size) == before { return all }
  }
}

// Returns objects whose kinds and attributes are runs of words from the long name.
fn wines_and_glasses(edit rng: Rng) -> List<Object> {
  kinds: List<Text> = ["glass", "wine glass", "red wine glass", "wine", "red wine"]
  List.filled_by(3 + rng.below(5), at => Object {
    id: "{at}",
    kind: kinds[rng.below(kinds.size)],
    attributes: rng.sample(runs(2), rng.below(4)).map(run => ("look", run)),
  })
}

test "words count as the same through any number of steps, however they're split" (seed: u64) {
  var rng = random.new(seed)
  for _ in 0..5 {
    objects = wines_and_glasses(edit rng)
    (scene, all) = (Scene(objects), equated(objects))
    for at, target in objects {
      given = target.attributes.map(each => each.1) + ["{target.kind}."]
      phrase = describe(scene, target.id) catch Ambiguous(report) {
        expect report.lookalikes.size + 1 == all.count(terms => given.all(term => terms.has(term)))
        continue
      }

      words = "{phrase.trim_prefix("the ")}."
      for other, terms in all { expect ways_to_say(words, terms).is_empty() == (other != at) }
    }
  }
}
