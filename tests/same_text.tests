// Checks the phrases in scenes whose words are drawn to overlap. Above all, two objects never get
// the same text.

import random { Rng }
import refer { Ambiguous, Conversation, Object, Scale, ScaleEnd, Scene, Vocabulary, describe }
import ./helpers { without_lines, without_middles }
import ./random_helpers { after_noting, as_read, disguised, pick, some_ids }

// Cuts some words into terms at random places, and gives a few of the terms a capital.
fn cut_up(words: [Text], edit rng: Rng) -> List<Text> {
  var terms = List<Text>()
  for at, word in words {
    if at > 0 and rng.chance(0.4) {
      terms[terms.size - 1].add(" {word}")
    } else {
      terms.push(if rng.chance(0.1) { word.upper_ascii() } else { word })
    }
  }

  terms
}

// Adds an object whose attributes and kind spell out these words. For each attribute, it also adds
// an object that lacks just that one, so that the phrase needs them all.
fn add_called(
  edit objects: List<Object>,
  words: [Text],
  edit rng: Rng,
  relations: [(Text, Text)] = [],
) {
  var terms = cut_up(words, edit rng)
  kind = terms.pop() else panic("there's a word for the kind")
  attributes: List<(Text, Text)> = terms.map(term => ("look", term))
  for at in 0..attributes.size {
    fewer = attributes[..at] + attributes[at + 1..]
    objects.push(Object { id: "{objects.size}", kind, attributes: fewer, relations })
  }

  objects.push(Object { id: "{objects.size}", kind, attributes, relations })
}

// Whether the words are some of an object's attributes, in any order, and then one of its nouns.
fn answers_to(nouns: [Text], attributes: [Text], words: Str) -> Bool {
  if nouns.any(noun => noun.lower_ascii() == words) { return true }
  for at, attribute in attributes {
    rest = words.strip_prefix("{attribute.lower_ascii()} ") else continue
    if answers_to(nouns, attributes[..at] + attributes[at + 1..], rest) { return true }
  }

  false
}

test "a phrase's words can't be put together from another object's" (seed: u64) {
  var rng = random.new(seed), objects = List<Object>()
  pool: List<Text> = ["dark", "red", "wine", "glass", "cup"]
  words = List.filled_by(2 + rng.below(4), _ => pool[rng.below(pool.size)])
  for _ in 0..2 + rng.below(2) { add_called(edit objects, words[rng.below(2)..], edit rng) }
  for edit object in objects {
    if rng.chance(0.1) {
      object.also.push(rng.sample(pool, 1 + rng.below(2)).join(" "))
    }
  }

  rng.shuffle(edit objects)
  scene = Scene(objects)
  for target in objects {
    phrase = (describe(scene, target.id) catch Ambiguous(_) { continue }).lower_ascii()
    said = phrase.trim_prefix("the ")
    fitting = objects.filter(
      object => answers_to([object.kind] + object.also, object.attributes.map(each => each.1), said)
    )
    expect fitting.map(object => object.id) == [target.id]
  }
}

// Adds an object that could be called by these words, which follow a "the". Any "the" or "a" among
// them may start a landmark, and any words before it may be the relation.
fn add_mimic(edit objects: List<Object>, words: [Text], edit rng: Rng) {
  var articles = List<Int>()
  for at, word in words {
    if 2 <= at < words.size - 1 and word is "the" | "a" { articles.push(at) }
  }

  if articles.is_empty() or rng.chance(0.3) { return add_called(edit objects, words, edit rng) }
  article = articles[rng.below(articles.size)]
  if words[article] == "the" {
    add_mimic(edit objects, words[article + 1..], edit rng)
  } else {
    for _ in 0..2 {
      objects.push(Object { id: "{objects.size}", kind: words[article + 1..].join(" ") })
    }
  }

  noun_end = 1 + rng.below(article - 1)
  relation = (words[noun_end..article].join(" "), "{objects.size - 1}")
  add_called(edit objects, words[..noun_end], edit rng, [relation])
  objects.push(Object { ..objects[objects.size - 1], id: "{objects.size}", relations: [] })
}

// Adds a scale that has some of these words, and a row of objects that are measured on it.
fn add_row(edit objects: List<Object>, edit vocabulary: Vocabulary, words: [Text], edit rng: Rng) {
  name = "scale {vocabulary.scales.size}"
  start = rng.below(words.size - 1)
  noun = start + 1 + rng.below(min(2, words.size - start - 1))
  word = words[start..noun].join(" ")
  low = if rng.chance(0.5) {
    ScaleEnd(word, word)
  } else {
    ScaleEnd("low {name}", "low {name}", pick(edit rng, "the left,the right"))
  }

  vocabulary.scales.push(Scale { name, low, high: ScaleEnd("high {name}", "high {name}") })
  for at in 0..2 + rng.below(3) {
    objects.push(Object { id: "{objects.size}", kind: words[noun], measures: [(name, F64(at))] })
  }
}

// Returns objects whose kinds, attributes and relations resemble the package's own words.
fn confusable_objects(edit rng: Rng) -> List<Object> {
  count = 2 + rng.below(6)
  kinds = ["box", "box,box,box,cup,top,left,top box,tv,tv stand"][rng.below(2)]
  measure_odds = [0.0, 1.0][rng.below(2)]
  relation_odds = rng.float() / 2.0
  List.filled_by(count, at => {
    var object = Object { id: "{at}", kind: pick(edit rng, kinds) }
    if rng.chance(0.2) {
      object.attributes.push(
        ("look", pick(edit rng, "red,other,second,left,top left,second largest"))
      )
    }

    if rng.chance(0.05) { object.article = pick(edit rng, "the,some,the other") }
    for scale in ["size", "level", "across"] {
      if rng.chance(measure_odds) { object.measures.push((scale, F64(rng.below(20)))) }
    }

    for to in 0..count {
      if to != at and rng.chance(relation_odds) {
        object.relations.push((pick(edit rng, "on,on,of,from,by,stand by,on the top of"), "{to}"))
      }
    }

    object
  })
}

// Returns what each object would be called next, in lower case, leaving out the ambiguous ones.
fn texts(scene: Scene, objects: [Object], conversation: Conversation) -> List<Text> {
  objects.filter_map(object => {
    var branch = copy conversation
    some(branch.mention(scene, object.id).lower_ascii()) catch Ambiguous(_) { none }
  })
}

fn has_phrase(scene: Scene, id: Str, take conversation: Conversation) -> Bool {
  _ = conversation.mention(scene, id) catch Ambiguous(_) { return false }
  true
}

// What a test is about. Its scene grows for some rounds, by a mimic or else by a new scale.
table Focus | mention_odds: F64 | rounds: Int | scale_odds: F64 {
  any_words | 0.4               | 4           | 0.2
  lines     | 0.2               | 5           | 0.2
  middles   | 0.2               | 3           | 0.0
}

// Checks that no two objects share a text, and that none has lost its phrase to the lines or the
// middles that are in focus. Each round then adds objects that are built from one of the texts.
fn check_as_mimics_are_added(
  focus: Focus,
  take objects: List<Object>,
  edit rng: Rng,
  take vocabulary: Vocabulary = Vocabulary {},
) {
  conversation = after_noting(some_ids(objects, focus.mention_odds, edit rng))
  for _ in 0..focus.rounds {
    scene = Scene(objects, vocabulary)
    said = texts(scene, objects, conversation)
    expect said.filter(text => said.count(each => each == text) > 1) == []

    if without_focus(vocabulary, focus) is some(plainer) {
      plainer_scene = Scene(objects, plainer)
      for object in objects {
        expect has_phrase(scene, object.id, conversation)
          or not has_phrase(plainer_scene, object.id, conversation)
      }
    }

    models = said.filter(text => if focus == :middles {
      text.contains("middle ")
    } else {
      text.count(" ") > 1
    })

    words = words_after_the(rng.choice(models) else return)
    if rng.chance(focus.scale_odds) {
      add_row(edit objects, edit vocabulary, words, edit rng)
    } else {
      add_mimic(edit objects, words, edit rng)
    }
  }
}

fn without_focus(vocabulary: Vocabulary, focus: Focus) -> Vocabulary? {
  match focus {
    :any_words => none
    :lines => without_lines(vocabulary)
    :middles => without_middles(vocabulary)
  }
}

fn words_after_the(text: Str) -> List<Text> { text.words().map(word => "{word}")[1..] }

test "no two objects get the same text, though some are built from the words of others" (
  seed: u64,
) {
  var rng = random.new(seed)
  objects = confusable_objects(edit rng)
  check_as_mimics_are_added(:any_words, objects, edit rng)
}

// Returns objects in a small grid, some of which have a grid's words as their own.
fn confusable_grid(edit rng: Rng) -> List<Object> {
  var objects = confusable_objects(edit rng)
  for edit object in objects {
    object.measures = [("level", F64(rng.below(3))), ("across", F64(rng.below(3)))]
    if rng.chance(0.15) {
      object.kind = pick(edit rng, "row,row,column,top row,box in")
    }

    if rng.chance(0.3) {
      object.attributes.push(("look", pick(edit rng, "red,old,top,row")))
    }

    object.relations.retain(_ => rng.chance(0.5))
    for edit relation in object.relations {
      if rng.chance(0.4) { relation.0 = pick(edit rng, "in,in,and,stand in") }
    }
  }

  objects
}

test "rows and corners never share a text, or take away an object's only phrase" (seed: u64) {
  var rng = random.new(seed)
  objects = confusable_grid(edit rng)
  check_as_mimics_are_added(:lines, objects, edit rng)
}

// Returns objects that often have a middle, some of which have that word as their own.
fn confusable_middles(edit rng: Rng) -> List<Object> {
  var objects = if rng.chance(0.5) {
    confusable_grid(edit rng)
  } else {
    confusable_objects(edit rng)
  }

  has_one_scale = rng.chance(0.5)
  for edit object in objects {
    if has_one_scale { object.measures = [("across", F64(rng.below(20)))] }
    if rng.chance(0.5) { object.relations.clear() }
    if rng.chance(0.1) { object.attributes.push(("look", "middle")) }
    if rng.chance(0.05) { object.kind = pick(edit rng, "middle,middle box,middle row") }
  }

  // A cup can be found only by way of its landmark.
  cups = objects.map(to => Object { id: "on {to.id}", kind: "cup", relations: [("on", to.id)] })
  objects + cups
}

test "middles never share a text or take away an only phrase, whatever their word" (seed: u64) {
  var rng = random.new(seed), vocabulary = Vocabulary {}
  for edit scale in vocabulary.scales {
    if rng.chance(0.2) {
      scale.middle = pick(edit rng, "middle,Middle,top,top left,second,other")
    }

    if rng.chance(0.1) { scale.line = "row" }
  }

  objects = confusable_middles(edit rng)
  check_as_mimics_are_added(:middles, objects, edit rng, vocabulary)
}

fn outcome(scene: Scene, id: Str, max_landmarks: Size) -> Text {
  describe(scene, id, max_landmarks) catch problem { "{problem}" }
}

test "a limit changes nothing for a phrase that's within it, or an object that has none" (
  seed: u64,
) {
  var rng = random.new(seed)
  var objects = confusable_objects(edit rng)
  for text in texts(Scene(objects), objects, Conversation()) {
    add_mimic(edit objects, words_after_the(text), edit rng)
  }

  scene = Scene(objects)
  for object in objects {
    unlimited = outcome(scene, object.id, Size.largest())

    // Each landmark that counts has a "the".
    expect outcome(scene, object.id, unlimited.count(" the")) == unlimited
  }
}

test "phrases read the same however their words were typed" (seed: u64) {
  var rng = random.new(seed)
  var objects = confusable_objects(edit rng)
  for text in texts(Scene(objects), objects, Conversation()).first_items(2) {
    add_mimic(edit objects, words_after_the(text), edit rng)
  }

  expected = texts(Scene(objects), objects, Conversation())
  for edit object in objects {
    object.kind = disguised(object.kind, edit rng)
    object.article = object.article.map(article => disguised(article, edit rng))
    for edit attribute in object.attributes { attribute.1 = disguised(attribute.1, edit rng) }
    for edit relation in object.relations { relation.0 = disguised(relation.0, edit rng) }
  }

  expect texts(Scene(objects), objects, Conversation()).map(text => as_read(text)) == expected
}

test "any text can be a term, unless it's blank" (terms: [Text; 4]) {
  [kind, look, relation, article] = terms
  objects = [
    Object { id: "a", kind, attributes: [("look", look)], article },
    Object { id: "b", kind, relations: [(relation, "a")] },
    Object { id: "c", kind },
  ]

  scene = Scene(objects) catch :blank_word(_) { return }
  said = texts(scene, objects, Conversation())
  expect said.size == 1 or (said.size == 2 and said[0] != said[1])
}
