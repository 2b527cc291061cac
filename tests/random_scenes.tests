// Checks the package's rules on the text of its phrases, in random scenes and conversations.

import random { Rng }
import refer { Ambiguous, Conversation, NotInView, Object, Scene, TooLong, Vocabulary }
import ./helpers { grid, hard_to_name, next_phrases, placed }
import ./listener { Comparison, Heard, Listener, Part, hear, is_related }
import ./random_helpers { pick, some_ids }

// Each is a name and its words. An object may have two colors, and "gold" has two names.
const attributes: List<(Text, Text)> = [
  ("color", "red,gold"),
  ("color", "blue"),
  ("material", "tin,gold"),
  ("age", "old,new"),
]

// Each scene has its own odds, so that some have only relations to go by, and some only measures.
fn everyday_objects(edit rng: Rng) -> List<Object> {
  count = 1 + rng.below(9)
  kinds = ["box", "box,cup", "box,box,box,cup,cup,mug,lamp"][rng.below(3)]
  attribute_odds = [0.0, rng.float(), rng.float()][rng.below(3)]
  spread = [10, 30][rng.below(2)]
  measure_odds = [0.0, 0.9, 1.0][rng.below(3)]
  relation_odds = rng.float() / 2.0
  var objects = List<Object>()
  for at in 0..count {
    var object = Object { id: "{at}", kind: pick(edit rng, kinds) }
    if object.kind == "mug" { object.also.push("cup") }
    if rng.chance(0.2) { object.article = pick(edit rng, "the,some") }
    if rng.chance(0.3) {
      object.pronoun = if rng.chance(0.5) { "her" } else { none }
    }

    for (name, words) in rng.sample(attributes, attributes.size) {
      if rng.chance(attribute_odds) { object.attributes.push((name, pick(edit rng, words))) }
    }

    for scale in ["size", "across"] {
      if rng.chance(measure_odds) { object.measures.push((scale, F64(rng.below(spread) - 5))) }
    }

    for to in 0..count {
      if to != at and rng.chance(relation_odds) {
        object.relations.push((pick(edit rng, "on,on,near,near,above"), "{to}"))
      }
    }

    objects.push(object)
  }

  objects
}

// Measures are whole numbers, so some differences are exactly the tolerance.
fn random_vocabulary(edit rng: Rng) -> Vocabulary {
  names: List<Text> = ["color", "material", "age"]
  var vocabulary = Vocabulary { preference: rng.sample(names, rng.below(names.size + 1)) }
  for edit scale in vocabulary.scales { scale.tolerance = [0.0, 0.0, 1.0, 2.5][rng.below(4)] }
  vocabulary
}

fn without(heard: Heard, at: Int) -> Heard {
  in_any_form(Heard { ..heard, parts: heard.parts[..at] + heard.parts[at + 1..] })
}

// A change to a phrase may turn its "larger" into "largest", so this leaves the form open.
fn in_any_form(take heard: Heard) -> Heard {
  for edit part in heard.parts {
    if part is :rank(by) { part = :rank(Comparison { ..by, among: :any_number }) }
    if part is :line(by) { part = :line(Comparison { ..by, among: :any_number }) }
  }

  heard
}

// Checks a phrase and its landmarks, and returns all that they name. `outer` has the objects that
// it's helping to describe.
fn check_phrase(listener: Listener, heard: Heard, outer: [Text]) -> List<Text> {
  meanings = listener.meanings(heard)
  expect meanings.size == 1
  expect not outer.has(meanings[0])
  var named = meanings
  for at, part in heard.parts {
    expect listener.meanings(without(heard, at)) != meanings
    if part is :other | :a(_, _) { expect outer.is_empty() }
    if part is :a(_, _) { expect not has_row_or_corner(heard) }
    if part is :the(_, landmark) {
      named.append(check_phrase(listener, landmark, outer + meanings))
    }
  }

  named
}

fn has_row_or_corner(heard: Heard) -> Bool {
  heard.parts.any(part => part is :line(_) | :middle_line(_) | :corner(_, _))
}

fn uses_grid(heard: Heard) -> Bool {
  has_row_or_corner(heard)
    or heard.parts.any(part => part is :the(_, landmark) and uses_grid(landmark))
}

// Returns the phrase without each attribute or line in turn, including those of its landmarks.
fn without_each(heard: Heard, landmarks_too: Bool) -> List<Heard> {
  var shorter = List<Heard>()
  for at, part in heard.parts {
    if part is :word(_) | :line(_) | :middle_line(_) or (landmarks_too and part is :the(_, _)) {
      shorter.push(without(heard, at))
    }

    :the(relation, landmark) = part else continue
    for plainer in without_each(landmark, landmarks_too) {
      shorter.push(in_any_form(with_part(heard, at, :the(relation, plainer))))
    }
  }

  shorter
}

fn with_part(take heard: Heard, at: Int, take part: Part) -> Heard {
  heard.parts[at] = part
  heard
}

fn meant_by(listener: Listener, heard: Heard) -> Object {
  meanings = listener.meanings(heard)
  listener.objects.first_where(each => [each.id] == meanings) else panic("it means one object")
}

fn has_landmark(listener: Listener, heard: Heard, id: Text) -> Bool {
  heard.parts.any(
    part => part is :the(_, landmark)
      and (listener.meanings(landmark) == [id] or has_landmark(listener, landmark, id))
  )
}

// Checks that the object needs what's said of its landmarks, and not just that they do. It needs an
// attribute without which it would be its own landmark.
fn check_landmarks_are_needed(listener: Listener, heard: Heard) {
  meanings = listener.meanings(heard)
  for shorter in without_each(heard, landmarks_too: uses_grid(heard)) {
    expect listener.meanings(shorter) != meanings or has_landmark(listener, shorter, meanings[0])
  }

  if has_row_or_corner(heard) { return }
  for at, part in heard.parts {
    :the(relation, landmark) = part else continue
    if landmark.parts.is_empty() or meant_by(listener, landmark).article == "the" { continue }
    expect listener.meanings(with_part(heard, at, :a(relation, landmark.noun))) != meanings
  }
}

// Checks that no attribute of a phrase or its landmarks could give way to more preferred ones, and
// that landmarks and comparisons only come in where attributes aren't enough.
fn check_preference(listener: Listener, heard: Heard, preference: [Text]) {
  meanings = listener.meanings(heard)
  object = meant_by(listener, heard)
  if listener.meanings(by_attributes(object)) == meanings {
    expect heard.parts.all(part => part is :word(_) | :other)
  }

  for at, part in heard.parts {
    if part is :the(_, landmark) { check_preference(listener, landmark, preference) }
    :word(word) = part else continue
    var instead = without(heard, at)
    instead.parts.append(words_preferred_to(word, object, preference).map(each => Part.word(each)))
    expect listener.meanings(instead) != meanings
  }
}

// Checks that no ordinal is said by level or across where "middle" would find the same object.
fn check_middles_are_said(listener: Listener, heard: Heard) {
  meanings = listener.meanings(heard)
  for at, part in heard.parts {
    middle: Part = match part {
      :rank(by) if by.place > 1 and by.scale != "size" => :middle
      :line(by) if by.place > 1 => :middle_line(by.scale)
      else => continue
    }

    expect listener.meanings(with_part(heard, at, middle)) != meanings
  }
}

fn words_preferred_to(word: Text, object: Object, preference: [Text]) -> List<Text> {
  var preferred = List<Text>()
  for name in preference {
    words = object.attributes.filter(each => each.0 == name).map(each => each.1)
    if words.has(word) { break }
    preferred.append(words)
  }

  preferred
}

fn by_attributes(object: Object) -> Heard {
  Heard { noun: object.kind, parts: object.attributes.map(attribute => Part.word(attribute.1)) }
}

// Says all that's true of an object, and tries that alone, with "other" and with every rank.
fn can_name(listener: Listener, object: Object, landmarks: Set<Text>, is_target: Bool) -> Bool {
  var full = by_attributes(object)
  for to in listener.objects {
    for relation in ["on", "near", "above", "below"] {
      if not is_related(object, relation, to) { continue }
      if is_target and to.article != "the" { full.parts.push(:a(relation, to.kind)) }
      if landmarks.has(to.id) { full.parts.push(:known(relation, to)) }
    }
  }

  var extras: List<Part> = if is_target { [:other] } else { [] }
  for (scale, _) in object.measures {
    extras.append(places(scale, listener.meanings(full).size).map(by => Part.rank(by)))
  }

  with_each(full, extras).any(heard => listener.meanings(heard) == [object.id])
    or grid_phrases(listener, object, full, extras)
      .any(heard => listener.meanings(heard) == [object.id])
}

fn places(scale: Text, count: Int) -> List<Comparison> {
  [1.0, -1.0].flat_map(sign => List.filled_by(count, at => Comparison {
    scale,
    sign,
    place: at + 1,
  }))
}

// Returns the phrase as it is, and with each one of the extra parts.
fn with_each(heard: Heard, extras: [Part]) -> List<Heard> {
  [heard] + extras.map(extra => Heard { ..heard, parts: heard.parts + [extra] })
}

// Tries every row, column and corner. A part that's true can leave too few objects to form rows, so
// this also tries the noun alone, and with each one part.
fn grid_phrases(listener: Listener, object: Object, full: Heard, extras: [Part]) -> List<Heard> {
  if object.measures.all(each => each.0 == "size") { return [] }
  definite = Heard { ..full, parts: full.parts.filter(part => part is not :a(_, _)) }
  var tries = with_each(Heard { ..full, parts: [] }, definite.parts) + [definite]
  for scale in ["level", "across"] {
    lines = places(scale, listener.objects.size).map(by => Part.line(by))
    tries = tries.flat_map(heard => {
      lined =
        with_each(heard, lines)[1..].first_where(each => listener.meanings(each).has(object.id))
      if lined is some(own) { [heard, own] } else { [heard] }
    })
  }

  corners =
    places("level", 1).flat_map(row => places("across", 1).map(column => Part.corner(row, column)))
  tries.flat_map(heard => with_each(heard, extras + corners))
}

// Whether any phrase singles out the target, using landmarks that can be named without it.
fn has_phrase(listener: Listener, target: Object) -> Bool {
  var landmarks = Set<Text>()
  while listener.objects.first_where(
    object => object.id != target.id
      and not landmarks.has(object.id)
      and can_name(listener, object, landmarks, is_target: false)
  ) is some(found) {
    landmarks.add(found.id)
  }

  can_name(listener, target, landmarks, is_target: true)
}

// Checks what's said of an object that doesn't get a pronoun. Returns the ids that the phrase
// names, or none if the call failed.
fn check_description(
  edit conversation: Conversation,
  scene: Scene,
  listener: Listener,
  target: Object,
  preference: [Text],
  max_landmarks: Size,
) -> List<Text>? {
  var unlimited = copy conversation
  phrase = unlimited.mention(scene, target.id, Size.largest()) catch Ambiguous(report) {
    expect not has_phrase(listener, target)
    lookalikes = listener.meanings(by_attributes(target)).filter(id => id != target.id)
    expect report == Ambiguous { id: target.id, lookalikes }
    expect conversation.mention(scene, target.id, max_landmarks) fails Ambiguous { .. }
    return none
  }

  heard = hear(phrase)
  expect listener.meanings(heard) == [target.id]

  // Where "the other box" would do, nothing longer is said.
  if listener.meanings(Heard { noun: target.kind, parts: [:other] }) == [target.id] {
    expect phrase == "the other {target.kind}" or phrase == "the {target.kind}"
  }

  named = check_phrase(listener, heard, [])
  check_landmarks_are_needed(listener, heard)
  check_preference(listener, heard, preference)
  check_middles_are_said(listener, heard)
  if named.size - 1 > max_landmarks {
    expect conversation.mention(scene, target.id, max_landmarks) fails TooLong { .. }
    return none
  }

  expect conversation.mention(scene, target.id, max_landmarks) == phrase
  named
}

// One object leaves the view, or all are replaced by others that have the same ids.
fn changed(objects: [Object], edit rng: Rng) -> List<Object> {
  if objects.size == 1 or rng.chance(0.5) { return everyday_objects(edit rng) }
  var rest = copy objects
  gone = rest.remove(rng.below(rest.size))
  for edit object in rest { object.relations.retain(((_, id)) => id != gone.id) }
  rest
}

// What the listener remembers of one turn.
data Turn { subject: Text?, named: List<Text> }

fn check_conversation(edit rng: Rng, take objects: List<Object>) {
  vocabulary = random_vocabulary(edit rng)
  tolerances = Map.of(vocabulary.scales, scale => (scale.name, scale.tolerance))
  memory = rng.below(4)
  var conversation = Conversation(memory), turns = List<Turn>()
  for _ in 0..12 {
    if rng.chance(0.15) { objects = changed(objects, edit rng) }
    ids = objects.map(object => object.id) + ["8"]  // The last is seldom in view.
    if rng.chance(0.2) {
      named = rng.sample(ids, rng.below(3))
      conversation.note(named)
      turns.push(Turn { subject: if named.size == 1 { named[0] } else { none }, named })
      continue
    }

    scene = Scene(objects, vocabulary)
    recent = turns.last_items(memory)
    subject = recent.last()?.subject
    id = if subject is some(same) and rng.chance(0.2) { same } else { ids[rng.below(ids.size)] }
    target = objects.first_where(object => object.id == id) else {
      expect conversation.mention(scene, id) fails NotInView { .. }
      continue
    }

    if subject == id and target.pronoun is some(pronoun) {
      expect conversation.mention(scene, id) == pronoun
      turns.push(Turn { subject: id, named: [id] })
      continue
    }

    listener = Listener { objects, recent: recent.flat_map(turn => turn.named), tolerances }
    max_landmarks = [0, 1, 2, 100, 100, 100][rng.below(6)]
    named = check_description(
      edit conversation,
      scene,
      listener,
      target,
      vocabulary.preference,
      max_landmarks,
    ) else continue
    turns.push(Turn { subject: id, named })
  }
}

test "a listener finds the object from its phrase, or no phrase would do" (seed: u64) {
  var rng = random.new(seed)
  for _ in 0..5 {
    objects = everyday_objects(edit rng)
    check_conversation(edit rng, objects)
  }
}

// Puts the objects at random in a small grid, so that it has gaps and shared places. In some grids
// they're a little out of line, by more or less than the tolerance.
fn in_grid(take objects: List<Object>, edit rng: Rng) -> List<Object> {
  for scale in ["level", "across"] {
    lines = 2 + rng.below(3)
    wobble = [1, 1, 2, 3][rng.below(4)]
    for edit object in objects {
      object.measures.retain(each => each.0 != scale and (each.0 != "size" or lines == 2))
      if rng.chance(0.02) { continue }
      object.measures.push((scale, F64(4 * rng.below(lines) + rng.below(wobble))))
    }
  }

  objects
}

test "a listener who counts rows, columns and corners finds the object, or no phrase would do" (
  seed: u64,
) {
  var rng = random.new(seed)
  for _ in 0..5 {
    scattered = everyday_objects(edit rng)
    objects = in_grid(scattered, edit rng)
    check_conversation(edit rng, objects)
  }
}

test "among rows and columns, an object that's alone in its place always has a phrase" (seed: u64) {
  var rng = random.new(seed)
  vocabulary = random_vocabulary(edit rng)
  objects =
    in_grid(List.filled_by(3 + rng.below(10), at => Object { id: "{at}", kind: "box" }), edit rng)
  listener = Listener {
    objects,
    tolerances: Map.of(vocabulary.scales, scale => (scale.name, scale.tolerance)),
  }

  scene = Scene(objects, vocabulary)
  for row in listener.lines(objects, "level") {
    for column in listener.lines(objects, "across") {
      [id] = row.filter(each => column.has(each)) else continue
      expect check_phrase(listener, hear(refer.describe(scene, id)), []) == [id]
    }
  }
}

// Each box has most of the words and landmarks, so that many phrases leave three to five boxes.
fn crowded_boxes(edit rng: Rng) -> List<Object> {
  has_levels = rng.chance(0.4)
  boxes = List.filled_by(5 + rng.below(5), at => {
    var box = Object { id: "{at}", kind: "box", measures: [("across", F64(rng.below(40)))] }
    if has_levels { box.measures.push(("level", F64(rng.below(6)))) }
    box.attributes = [("color", "red"), ("material", "tin"), ("age", "old")]
    box.attributes.retain(_ => rng.chance(0.8))
    box.relations = [("on", "lamp"), ("near", "mug")]
    box.relations.retain(_ => rng.chance(0.7))
    box
  })

  boxes + [Object { id: "lamp", kind: "lamp" }, Object { id: "mug", kind: "mug" }]
}

test "a middle is said where there is one, and has the preferred attributes" (seed: u64) {
  var rng = random.new(seed)
  objects = crowded_boxes(edit rng)
  preference = random_vocabulary(edit rng).preference
  scene = Scene(objects, Vocabulary { preference })
  for target in objects {
    var conversation = Conversation()
    _ = check_description(edit conversation, scene, Listener { objects }, target, preference, 100)
  }
}

// The scenes above seldom need two landmarks. Here a crowd of lamps has nothing else to go by.
test "an object that needs several landmarks says no more of them than it has to" (seed: u64) {
  var rng = random.new(seed), objects = everyday_objects(edit rng)
  landmarks = objects.map(object => object.id)
  for at in 0..12 {
    relations: List<(Text, Text)> = landmarks.filter(_ => rng.chance(0.5)).map(id => ("on", id))
    objects.push(Object { id: "lamp {at}", kind: "lamp", relations })
  }

  scene = Scene(objects)
  for target in objects[landmarks.size..] {
    var conversation = Conversation()
    _ = check_description(edit conversation, scene, Listener { objects }, target, [], 100)
  }
}

test "it's plain which noun each landmark belongs to, among landmarks that need their rows" (
  seed: u64,
) {
  var rng = random.new(seed)
  boxes = grid("box", 2 + rng.below(3), 3 + rng.below(2))
  landmarks = rng.sample(boxes, 3)
  cups = List.filled_by(8, at => Object {
    id: "cup {at}",
    kind: "cup",
    relations: rng.sample(landmarks, 1 + rng.below(2)).map(to => ("on", to.id)),
  })

  objects = boxes + cups + tier("lamp", cups, edit rng)
  scene = Scene(objects)
  for target in objects[boxes.size..] {
    phrase = refer.describe(scene, target.id) catch Ambiguous(_) { continue }
    expect check_phrase(Listener { objects }, hear(phrase), [])[0] == target.id
  }
}

// Returns boxes that are alike enough to need both comparisons and attributes. The first is near
// the end of each scale, and only it is blue, tin and old, so its own phrase is often a long one.
fn alike_boxes(edit rng: Rng) -> List<Object> {
  List.filled_by(8, at => {
    var box = Object { id: "box {at}", kind: "box" }
    if rng.chance(0.2) { box = Object { ..box, kind: "mug", also: ["box"] } }
    if rng.chance(0.1) { box.article = "the" }
    box.attributes = [("color", "blue"), ("material", "tin"), ("age", "old")]
    if at > 0 {
      box.attributes = rng.sample(box.attributes, 2)
      if rng.chance(0.6) { box.attributes.push(("color", "red")) }
      rng.shuffle(edit box.attributes)
    }

    for scale in ["size", "across"] {
      box.measures.push((scale, F64(if at == 0 { 0 } else { rng.below(30) - 2 })))
    }

    box
  })
}

// Returns objects that are each on some of the landmarks, or near them.
fn tier(kind: Str, landmarks: [Object], edit rng: Rng) -> List<Object> {
  is_measured = rng.chance(0.3)
  relation = pick(edit rng, "on,on,near")
  List.filled_by(4, at => {
    var object = Object { id: "{landmarks[0].id}/{at}", kind }
    if is_measured { object.measures.push(("size", F64(rng.below(30) - 10))) }
    for to in landmarks {
      if rng.chance(0.4) { object.relations.push((relation, to.id)) }
    }

    rng.shuffle(edit object.relations)
    object
  })
}

test "no attribute of a landmark is needless, at any depth, among landmarks that are much alike" (
  seed: u64,
) {
  var rng = random.new(seed)
  for _ in 0..5 {
    boxes = alike_boxes(edit rng)
    middle = tier(pick(edit rng, "cup,cup,mug"), boxes, edit rng)
    objects = boxes + middle + tier(pick(edit rng, "lamp,lamp,box"), middle, edit rng)
    preference = random_vocabulary(edit rng).preference
    scene = Scene(objects, Vocabulary { preference })
    for target in objects[boxes.size..] {
      var conversation = Conversation()
      _ = check_description(edit conversation, scene, Listener { objects }, target, preference, 100)
    }
  }
}

// One box is far out and hard to name, so shorter words often mean it where the search chose
// another.
test "a landmark's row isn't needless, and nor is a landmark that the row is counted by" (
  seed: u64,
) {
  var rng = random.new(seed)
  for _ in 0..3 {
    near = List.filled_by(6, at => Object {
      ..placed(["box", "red box"][rng.below(2)], 0, 0),
      id: "{at}",
    })

    far = hard_to_name(placed("box", [4, 20][rng.below(2)], 20))
    boxes = in_grid(near, edit rng) + far
    cups = tier("cup", boxes[..7], edit rng) + tier("cup", boxes[..7].reversed(), edit rng)
    middle = if rng.chance(0.5) {
      in_grid(cups, edit rng) + [Object { id: "stray", kind: "cup" }]
    } else {
      cups
    }

    objects = boxes + middle + tier("lamp", middle, edit rng)
    scene = Scene(objects)
    for target in objects[boxes.size..] {
      phrase = refer.describe(scene, target.id) catch Ambiguous(_) { continue }
      expect check_phrase(Listener { objects }, hear(phrase), [])[0] == target.id
      check_landmarks_are_needed(Listener { objects }, hear(phrase))
    }
  }
}

test "an object of another kind changes no phrase, whatever attributes it has" (seed: u64) {
  var rng = random.new(seed), conversation = Conversation()
  objects = everyday_objects(edit rng)
  conversation.note(some_ids(objects, 0.4, edit rng))
  said = next_phrases(objects, conversation)
  for phrase in said {
    var drawer = Object { id: "drawer", kind: "drawer" }
    for words in phrase.words().list()[1..].chunks(1 + rng.below(3)) {
      drawer.attributes.push_unique(("look", words.join(" ")))
    }

    expect next_phrases(objects + [drawer], conversation) == said + ["the drawer"]
  }
}
