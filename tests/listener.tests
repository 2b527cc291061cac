// A slow, plain listener. It hears only a phrase's text and sees only the caller's objects, so it
// shares no code with the package. It knows the few words that random_scenes.tests uses.

import refer { Object }

pub data Heard { noun: Text, parts: List<Part> }

pub type Part =
  | other
  | word(Text)
  | rank(Comparison)
  | the(Text, Heard)
  | a(Text, Text)
  | known(Text, Object)  // A landmark that's taken as found. This is never heard.

// "Larger" is among two objects, and "largest" among more. An ordinal can be among any number.
pub type Among = two | many | any_number

pub data Comparison { scale: Text, sign: F64, place: Int = 1, among: Among = :any_number }

pub fn hear(phrase: Str) -> Heard {
  var words = Words { rest: phrase.replace(",", " ,").words().map(word => "{word}").reversed() }
  expect words.eat("the")
  heard = words.noun_phrase(is_outermost: true)
  expect words.rest.is_empty()
  heard
}

const ordinals: List<Text> = [
  "second", "third", "fourth", "fifth", "sixth", "seventh", "eighth", "ninth", "tenth", "11th",
  "12th",
]

type Words { rest: List<Text> }

fn Words.next(edit self) -> Text { @rest.pop() else panic("the phrase ends too soon") }

fn Words.eat(edit self, word: Str) -> Bool { @rest.last() == word and @next() == word }

fn Words.noun_phrase(edit self, is_outermost: Bool) -> Heard {
  var parts = List<Part>(), place = 1, word = @next()
  while word is not "box" | "cup" | "mug" | "lamp" {
    if ordinals.find(word) is some(at) {
      place = at + 2
    } else if comparison(word) is some(found) {
      if place > 1 { expect word is "smallest" | "largest" }
      among = if place > 1 { Among.any_number } else { found.among }
      parts.push(:rank(Comparison { ..found, place, among }))
      place = 1
    } else {
      parts.push(if word == "other" { :other } else { :word(word) })
    }

    word = @next()
  }

  if place > 1 {
    expect @eat("from") and @eat("the")
    end = @next()
    expect end is "left" | "right"
    parts.push(:rank(Comparison {
      scale: "across",
      sign: if end == "left" { -1.0 } else { 1.0 },
      place,
    }))
  }

  Heard { noun: word, parts: parts + @locations(is_outermost) }
}

// Only the outermost noun, or one that's followed by "that is", can have several locations.
fn Words.locations(edit self, is_outermost: Bool) -> List<Part> {
  is_marked = @eat("that") and @eat("is")
  _ = @eat("both")
  if @rest.last() is not some("on" | "near" | "above" | "below") { return [] }
  var parts: List<Part> = [@location()]
  if is_marked or is_outermost {
    while @eat(",") { parts.push(@location()) }
    if @eat("and") { parts.push(@location()) }
  }

  parts
}

fn Words.location(edit self) -> Part {
  relation = @next()
  if @eat("the") { return :the(relation, @noun_phrase(is_outermost: false)) }
  expect @eat("a") or @eat("another") or @eat("some")
  :a(relation, @next())
}

fn comparison(word: Str) -> Comparison? {
  match word {
    "smaller" => Comparison { scale: "size", sign: -1.0, among: :two }
    "smallest" => Comparison { scale: "size", sign: -1.0, among: :many }
    "larger" => Comparison { scale: "size", sign: 1.0, among: :two }
    "largest" => Comparison { scale: "size", sign: 1.0, among: :many }
    "left" => Comparison { scale: "across", sign: -1.0, among: :two }
    "leftmost" => Comparison { scale: "across", sign: -1.0, among: :many }
    "right" => Comparison { scale: "across", sign: 1.0, among: :two }
    "rightmost" => Comparison { scale: "across", sign: 1.0, among: :many }
    else => none
  }
}

// `tolerances` has the largest difference on each scale that the listener can't see.
pub data Listener {
  objects: List<Object>,
  recent: List<Text> = [],
  tolerances: Map<Text, F64> = Map(),
}

// Returns the ids of the objects that a phrase could mean.
pub fn Listener.meanings(self, heard: Heard) -> List<Text> {
  // Each landmark is found once, or a deep phrase would take exponential time.
  var parts = copy heard.parts
  for edit part in parts {
    :the(relation, landmark) = part else continue
    meant = @meanings(landmark)
    part = :known(relation, @objects.first_where(to => [to.id] == meant) else return [])
  }

  fitting =
    @objects.filter(object => is_a(object, heard.noun) and parts.all(part => @holds(part, object)))
  for part in heard.parts {
    if part is :rank(by) {
      return count_to(fitting, by, @tolerances.get(by.scale) else 0.0)
    }
  }

  fitting.map(object => object.id)
}

fn is_a(object: Object, noun: Text) -> Bool { object.kind == noun or object.also.has(noun) }

fn Listener.holds(self, part: Part, object: Object) -> Bool {
  match part {
    :other => not @recent.has(object.id)
    :word(word) => object.attributes.any(attribute => attribute.1 == word)
    :rank(_) => true
    :known(relation, to) => is_related(object, relation, to)
    :a(relation, noun) => @objects.any(to => is_related(object, relation, to) and is_a(to, noun))
    :the(_, _) => panic("each landmark has been found")
  }
}

pub fn is_related(from: Object, relation: Str, to: Object) -> Bool {
  converse = match relation {
    "near" => "near"
    "above" => "below"
    "below" => "above"
    else => ""
  }

  from.relations.any(((words, id)) => words == relation and id == to.id)
    or to.relations.any(((words, id)) => words == converse and id == from.id)
}

// Sets aside the foremost object until it reaches the place. At a tie or a missing measure, it
// gives up.
fn count_to(objects: [Object], by: Comparison, tolerance: F64) -> List<Text> {
  if by.among == :two and objects.size != 2 { return [] }
  if by.among == :many and objects.size <= 2 { return [] }
  var left = List<(Text, F64)>()
  for object in objects {
    measure = object.measures.first_where(each => each.0 == by.scale) else return []
    left.push((object.id, measure.1 * by.sign))
  }

  var foremost = List<Text>()
  for _ in 0..by.place {
    foremost = left.filter(one => left.all(other => other.1 <= one.1 + tolerance)).map(one => one.0)
    if foremost.size != 1 { return [] }
    left.retain(one => one.0 != foremost[0])
  }

  foremost
}

test "the listener notices a phrase that fits two objects, or none" {
  listener = Listener {
    objects: [
      Object { id: "a", kind: "cup", measures: [("size", 1.0)], relations: [("above", "b")] },
      Object { id: "b", kind: "mug", also: ["cup"], measures: [("size", 1.0)] },
    ],
  }

  expect listener.meanings(hear("the cup")) == ["a", "b"]
  expect listener.meanings(hear("the cup above the mug")) == ["a"]
  expect listener.meanings(hear(each("the larger cup", "the mug below the cup", "the red mug")))
    .is_empty()
}

test "the listener minds the form of a comparison, and can't see a difference within the tolerance" {
  boxes = List.filled_by(3, at => Object { id: "{at}", kind: "box", measures: [("size", F64(at))] })
  pair = Listener { objects: boxes[..2] }
  trio = Listener { objects: boxes }
  expect pair.meanings(hear("the larger box")) == ["1"]
  expect pair.meanings(hear("the largest box")).is_empty()
  expect trio.meanings(hear("the largest box")) == ["2"]
  expect trio.meanings(hear("the larger box")).is_empty()

  blurry = Listener { ..trio, tolerances: Map.of_pairs([("size", 1.0)]) }
  expect blurry.meanings(hear("the largest box")).is_empty()
}
