// A slow, plain listener. It hears only a phrase's text and sees only the caller's objects, so it
// shares no code with the package. It knows the few words that random_scenes.tests uses.

import refer { Object }

pub data Heard { noun: Text, parts: List<Part> }

pub type Part =
  | other
  | word(Text)
  | rank(Comparison)
  | the(Text, Heard)
  | a(Text, Text)
  | known(Text, Object)  // A landmark that's taken as found. This is never heard.

pub data Comparison { scale: Text, sign: F64, place: Int = 1 }

pub fn hear(phrase: Str) -> Heard {
  var words = Words { rest: phrase.replace(",", " ,").words().map(word => "{word}").reversed() }
  expect words.eat("the")
  heard = words.noun_phrase(is_outermost: true)
  expect words.rest.is_empty()
  heard
}

type Words { rest: List<Text> }

fn Words.next(edit self) -> Text { @rest.pop() else panic("the phrase ends too soon") }

fn Words.eat(edit self, word: Str) -> Bool { @rest.last() == word and @next() == word }

fn Words.noun_phrase(edit self, is_outermost: Bool) -> Heard {
  var parts = List<Part>(), place = 1, word = @next()
  while word is not "box" | "cup" | "mug" | "lamp" {
    if ["second", "third", "fourth", "fifth", "sixth", "seventh", "eighth"].find(word) is some(at) {
      place = at + 2
    } else if comparison(word) is some(found) {
      parts.push(:rank(Comparison { ..found, place }))
    } else {
      parts.push(if word == "other" { :other } else { :word(word) })
    }

    word = @next()
  }

  if @eat("from") and @eat("the") {
    found = comparison(@next()) else panic("an unknown end")
    parts.push(:rank(Comparison { ..found, place }))
  }

  Heard { noun: word, parts: parts + @locations(is_outermost) }
}

// Only the outermost noun, or one that's followed by "that is", can have several locations.
fn Words.locations(edit self, is_outermost: Bool) -> List<Part> {
  is_marked = @eat("that") and @eat("is")
  _ = @eat("both")
  if @rest.last() is not some("on" | "near" | "above" | "below") { return [] }
  var parts: List<Part> = [@location()]
  if is_marked or is_outermost {
    while @eat(",") { parts.push(@location()) }
    if @eat("and") { parts.push(@location()) }
  }

  parts
}

fn Words.location(edit self) -> Part {
  relation = @next()
  if @eat("the") { return :the(relation, @noun_phrase(is_outermost: false)) }
  expect @eat("a") or @eat("another")
  :a(relation, @next())
}

fn comparison(word: Str) -> Comparison? {
  match word {
    "smaller" | "smallest" => Comparison { scale: "size", sign: -1.0 }
    "larger" | "largest" => Comparison { scale: "size", sign: 1.0 }
    "left" | "leftmost" => Comparison { scale: "across", sign: -1.0 }
    "right" | "rightmost" => Comparison { scale: "across", sign: 1.0 }
    else => none
  }
}

pub data Listener { objects: List<Object>, recent: List<Text> = [] }

// Returns the ids of the objects that a phrase could mean.
pub fn Listener.meanings(self, heard: Heard) -> List<Text> {
  fitting = @objects.filter(
    object => is_a(object, heard.noun) and heard.parts.all(part => @holds(part, object))
  )
  for part in heard.parts {
    if part is :rank(by) { return count_to(fitting, by) }
  }

  fitting.map(object => object.id)
}

fn is_a(object: Object, noun: Text) -> Bool { object.kind == noun or object.also.has(noun) }

fn Listener.holds(self, part: Part, object: Object) -> Bool {
  match part {
    :other => not @recent.has(object.id)
    :word(word) => object.attributes.any(attribute => attribute.1 == word)
    :rank(_) => true
    :known(relation, to) => is_related(object, relation, to)
    :a(relation, noun) => @objects.any(to => is_related(object, relation, to) and is_a(to, noun))
    :the(relation, landmark) =>
      @objects.any(to => is_related(object, relation, to) and @meanings(landmark) == [to.id])
  }
}

pub fn is_related(from: Object, relation: Str, to: Object) -> Bool {
  converse = match relation {
    "near" => "near"
    "above" => "below"
    "below" => "above"
    else => ""
  }

  from.relations.any(((words, id)) => words == relation and id == to.id)
    or to.relations.any(((words, id)) => words == converse and id == from.id)
}

// Sets aside the foremost object until it reaches the place. At a tie or a missing measure, it
// gives up.
fn count_to(objects: [Object], by: Comparison) -> List<Text> {
  var left = List<(Text, F64)>()
  for object in objects {
    measure = object.measures.first_where(each => each.0 == by.scale) else return []
    left.push((object.id, measure.1 * by.sign))
  }

  var foremost = List<Text>()
  for _ in 0..by.place {
    foremost = left.filter(one => left.all(other => other.1 <= one.1)).map(one => one.0)
    if foremost.size != 1 { return [] }
    left.retain(one => one.0 != foremost[0])
  }

  foremost
}

test "the listener notices a phrase that fits two objects, or none" {
  listener = Listener {
    objects: [
      Object { id: "a", kind: "cup", measures: [("size", 1.0)], relations: [("above", "b")] },
      Object { id: "b", kind: "mug", also: ["cup"], measures: [("size", 1.0)] },
    ],
  }

  expect listener.meanings(hear("the cup")) == ["a", "b"]
  expect listener.meanings(hear("the cup above the mug")) == ["a"]
  expect listener.meanings(hear(each("the larger cup", "the mug below the cup", "the red mug")))
    .is_empty()
}
