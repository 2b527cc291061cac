// A slow, plain listener. It hears only a phrase's text and sees only the caller's objects, so it
// shares no code with the package. It knows the few words that random_scenes.tests uses.

import refer { Object }

pub data Heard { noun: Text, parts: List<Part> }

pub type Part =
  | other
  | word(Text)
  | rank(Comparison)
  | middle
  | corner(Comparison, Comparison)
  | line(Comparison)
  | middle_line(Text)  // This holds the scale.
  | the(Text, Heard)
  | a(Text, Text)
  | known(Text, Object)  // A landmark that's taken as found. This is never heard.

// "Larger" is among two objects, and "largest" among more. An ordinal can be among any number.
pub type Among = two | many | any_number

pub data Comparison { scale: Text, sign: F64, place: Int = 1, among: Among = :any_number }

pub fn hear(phrase: Str) -> Heard {
  var words = Words { rest: phrase.replace(",", " ,").words().map(word => "{word}").reversed() }
  expect words.eat("the")
  heard = words.noun_phrase(is_outermost: true)
  expect words.rest.is_empty()
  heard
}

const ordinals: List<Text> = [
  "second", "third", "fourth", "fifth", "sixth", "seventh", "eighth", "ninth", "tenth", "11th",
  "12th",
]

type Words { rest: List<Text> }

fn Words.next(edit self) -> Text { @rest.pop() else panic("the phrase ends too soon") }

fn Words.eat(edit self, word: Str) -> Bool { @rest.last() == word and @next() == word }

fn Words.noun_phrase(edit self, is_outermost: Bool) -> Heard {
  var heard = @name()
  if @eat("in") {
    heard.parts.push(@line())
    if @rest.last_items(2) == ["the", "and"] and @eat("and") { heard.parts.push(@line()) }
  }

  heard.parts.append(@locations(is_outermost))
  heard
}

// Hears a noun, the words before it, and any "from the left".
fn Words.name(edit self) -> Heard {
  var parts = List<Part>(), place = 1, word = @next()
  while word is not "box" | "cup" | "mug" | "lamp" | "row" | "column" {
    if ordinals.find(word) is some(at) {
      place = at + 2
    } else if comparison(word) is some(found) {
      if word is "top" | "bottom" and @rest.last() is some("left" | "right") {
        side = comparison(@next()) else panic("it's left or right")
        parts.push(:corner(found, Comparison { ..side, among: :any_number }))
      } else {
        if place > 1 { expect word is "smallest" | "largest" }
        among = if place > 1 { Among.any_number } else { found.among }
        parts.push(:rank(Comparison { ..found, place, among }))
        place = 1
      }
    } else if word == "middle" {
      expect place == 1
      parts.push(:middle)
    } else {
      parts.push(if word == "other" { :other } else { :word(word) })
    }

    word = @next()
  }

  if place > 1 {
    expect @eat("from") and @eat("the")
    end = @next()
    expect end is "left" | "right" | "top" | "bottom"
    from = comparison(end) else panic("it's the end of a scale")
    parts.push(:rank(Comparison { ..from, place, among: :any_number }))
  }

  expect parts.count(part => part is not :word(_)) <= 1
  Heard { noun: word, parts }
}

fn Words.line(edit self) -> Part {
  expect @eat("the")
  name = @name()
  if name.parts is [:middle] {
    expect name.noun is "row" | "column"
    return :middle_line(if name.noun == "row" { "level" } else { "across" })
  }

  [:rank(by)] = name.parts else panic("a line has a place, and nothing else")
  expect "{by.scale} {name.noun}" is "level row" | "across column"
  :line(by)
}

// Only the outermost noun, or one that's followed by "that is", can have several locations.
fn Words.locations(edit self, is_outermost: Bool) -> List<Part> {
  is_marked = @eat("that") and @eat("is")
  _ = @eat("both")
  if @rest.last() is not some("on" | "near" | "above" | "below") { return [] }
  var parts: List<Part> = [@location()]
  if is_marked or is_outermost {
    while @eat(",") { parts.push(@location()) }
    if @eat("and") { parts.push(@location()) }
  }

  // What follows a landmark's own row or landmark could be about that landmark too.
  expect is_marked or not parts[..parts.size - 1].any(part => says_where_landmark_is(part))
  parts
}

fn says_where_landmark_is(location: Part) -> Bool {
  location is :the(_, landmark)
    and landmark.parts.any(part => part is :line(_) | :middle_line(_) | :the(_, _) | :a(_, _))
}

fn Words.location(edit self) -> Part {
  relation = @next()
  if @eat("the") { return :the(relation, @noun_phrase(is_outermost: false)) }
  expect @eat("a") or @eat("another") or @eat("some")
  :a(relation, @next())
}

fn comparison(word: Str) -> Comparison? {
  match word {
    "smaller" => Comparison { scale: "size", sign: -1.0, among: :two }
    "smallest" => Comparison { scale: "size", sign: -1.0, among: :many }
    "larger" => Comparison { scale: "size", sign: 1.0, among: :two }
    "largest" => Comparison { scale: "size", sign: 1.0, among: :many }
    "left" => Comparison { scale: "across", sign: -1.0, among: :two }
    "leftmost" => Comparison { scale: "across", sign: -1.0, among: :many }
    "right" => Comparison { scale: "across", sign: 1.0, among: :two }
    "rightmost" => Comparison { scale: "across", sign: 1.0, among: :many }
    "bottom" => Comparison { scale: "level", sign: -1.0 }
    "top" => Comparison { scale: "level", sign: 1.0 }
    else => none
  }
}

// `tolerances` has the largest difference on each scale that the listener can't see.
pub data Listener {
  objects: List<Object>,
  recent: List<Text> = [],
  tolerances: Map<Text, F64> = Map(),
}

// Returns the ids of the objects that a phrase could mean.
pub fn Listener.meanings(self, heard: Heard) -> List<Text> {
  // Each landmark is found once, or a deep phrase would take exponential time.
  var parts = copy heard.parts
  for edit part in parts {
    :the(relation, landmark) = part else continue
    meant = @meanings(landmark)
    part = :known(relation, @objects.first_where(to => [to.id] == meant) else return [])
  }

  landmarks = parts.filter(part => part is :known(_, _) | :a(_, _))
  counted = @objects.filter(
    object => is_a(object, heard.noun) and landmarks.all(part => @holds(part, object))
  )
  var fitting = counted.filter(object => parts.all(part => @holds(part, object)))
  for part in parts {
    line = match part {
      :line(by) => @line_at(counted, by)
      :middle_line(scale) => @middle_line(counted, scale)
      else => continue
    }

    fitting.retain(object => line.has(object.id))
  }

  for part in parts {
    if part is :rank(by) {
      return count_to(fitting, by, @tolerances.get(by.scale) else 0.0)
    }

    if part is :middle {
      return Set.of(@middle_of(fitting, "level") + @middle_of(fitting, "across")).into_list()
    }

    if part is :corner(row, column) {
      return @line_at(fitting, row).filter(id => @line_at(fitting, column).has(id))
    }
  }

  fitting.map(object => object.id)
}

// Returns the ids in each row or column from the low end, or nothing if the objects form none.
pub fn Listener.lines(self, objects: [Object], scale: Text) -> List<List<Text>> {
  tolerance = @tolerances.get(scale) else 0.0
  var measured = List<(Text, F64)>(), lines = List<List<Text>>()
  for object in objects {
    measure = object.measures.first_where(each => each.0 == scale) else return []
    measured.push((object.id, measure.1))
  }

  for (_, own) in measured.sorted_by(each => each.1) {
    lines.push_unique(
      measured.filter(each => (each.1 - own).abs() <= tolerance).map(each => each.0)
    )
  }

  are_apart = lines.sum(line => line.size) == objects.size
  if are_apart and lines.size >= 2 and lines.any(line => line.size >= 2) { lines } else { [] }
}

fn Listener.line_at(self, objects: [Object], by: Comparison) -> List<Text> {
  var lines = @lines(objects, by.scale)
  if not suits_count(by, lines.size) { return [] }
  if by.sign > 0.0 { lines.reverse() }
  lines.get(by.place - 1) else []
}

fn Listener.middle_line(self, objects: [Object], scale: Text) -> List<Text> {
  match @lines(objects, scale) {
    [_, line, _] | [_, _, line, _, _] => line
    else => []
  }
}

// The middle of three is second from both ends, and the middle of five is third.
fn Listener.middle_of(self, objects: [Object], scale: Text) -> List<Text> {
  tolerance = @tolerances.get(scale) else 0.0
  for place in [2, 3] {
    low = count_to(objects, Comparison { scale, sign: -1.0, place }, tolerance)
    high = count_to(objects, Comparison { scale, sign: 1.0, place }, tolerance)
    if low == high and not low.is_empty() { return low }
  }

  []
}

fn suits_count(by: Comparison, count: Int) -> Bool {
  match by.among {
    :two => count == 2
    :many => count > 2
    :any_number => true
  }
}

fn is_a(object: Object, noun: Text) -> Bool { object.kind == noun or object.also.has(noun) }

fn Listener.holds(self, part: Part, object: Object) -> Bool {
  match part {
    :other => not @recent.has(object.id)
    :word(word) => object.attributes.any(attribute => attribute.1 == word)
    :rank(_) | :middle | :corner(_, _) | :line(_) | :middle_line(_) => true
    :known(relation, to) => is_related(object, relation, to)
    :a(relation, noun) => @objects.any(to => is_related(object, relation, to) and is_a(to, noun))
    :the(_, _) => panic("each landmark has been found")
  }
}

pub fn is_related(from: Object, relation: Str, to: Object) -> Bool {
  converse = match relation {
    "near" => "near"
    "above" => "below"
    "below" => "above"
    else => ""
  }

  from.relations.any(((words, id)) => words == relation and id == to.id)
    or to.relations.any(((words, id)) => words == converse and id == from.id)
}

// Sets aside the foremost object until it reaches the place. At a tie or a missing measure, it
// gives up.
fn count_to(objects: [Object], by: Comparison, tolerance: F64) -> List<Text> {
  if not suits_count(by, objects.size) { return [] }
  var left = List<(Text, F64)>()
  for object in objects {
    measure = object.measures.first_where(each => each.0 == by.scale) else return []
    left.push((object.id, measure.1 * by.sign))
  }

  var foremost = List<Text>()
  for _ in 0..by.place {
    foremost = left.filter(one => left.all(other => other.1 <= one.1 + tolerance)).map(one => one.0)
    if foremost.size != 1 { return [] }
    left.retain(one => one.0 != foremost[0])
  }

  foremost
}

test "the listener notices a phrase that fits two objects, or none" {
  listener = Listener {
    objects: [
      Object { id: "a", kind: "cup", measures: [("size", 1.0)], relations: [("above", "b")] },
      Object { id: "b", kind: "mug", also: ["cup"], measures: [("size", 1.0)] },
    ],
  }

  expect listener.meanings(hear("the cup")) == ["a", "b"]
  expect listener.meanings(hear("the cup above the mug")) == ["a"]
  expect listener.meanings(hear(each("the larger cup", "the mug below the cup", "the red mug")))
    .is_empty()
}

test "the listener minds the form of a comparison, and can't see a difference within the tolerance" {
  boxes = List.filled_by(3, at => Object { id: "{at}", kind: "box", measures: [("size", F64(at))] })
  pair = Listener { objects: boxes[..2] }
  trio = Listener { objects: boxes }
  expect pair.meanings(hear("the larger box")) == ["1"]
  expect pair.meanings(hear("the largest box")).is_empty()
  expect trio.meanings(hear("the largest box")) == ["2"]
  expect trio.meanings(hear("the larger box")).is_empty()

  blurry = Listener { ..trio, tolerances: Map.of_pairs([("size", 1.0)]) }
  expect blurry.meanings(hear("the largest box")).is_empty()
}

test "the listener counts rows among all the boxes, and a corner among those that fit" {
  boxes = List.filled_by(9, at => Object {
    id: "{at}",
    kind: "box",
    attributes: [("color", if at < 6 { "red" } else { "blue" })],
    measures: [("level", F64(at / 3)), ("across", F64(at % 3))],
  })

  listener = Listener { objects: boxes }
  expect listener.meanings(hear("the top left red box")) == ["3"]
  expect listener.meanings(hear("the second box from the left in the top row")) == ["7"]
  expect listener.meanings(hear("the box in the bottom row and the rightmost column")) == ["2"]
  expect listener.meanings(
    hear(each("the red box in the top row", "the top left blue box", "the box in the left column"))
  ).is_empty()
}

test "the listener finds a middle among three or five, by level or across" {
  boxes = List.filled_by(6, at => Object {
    id: "{at}",
    kind: "box",
    measures: [("level", F64(at / 2)), ("across", F64(at))],
  })

  middle = hear("the middle box")
  expect Listener { objects: boxes[..5] }.meanings(middle) == ["2"]
  expect Listener { objects: boxes[..each(2, 4, 6)] }.meanings(middle).is_empty()
  expect Listener { objects: boxes }.meanings(hear("the left box in the middle row")) == ["2"]
  expect Listener { objects: boxes[..4] }.meanings(hear("the box in the middle row")).is_empty()

  var uneven = copy boxes[..3]
  uneven[0].measures = [("level", 0.5), ("across", 0.0)]
  expect Listener { objects: uneven }.meanings(middle) == ["0", "1"]
}
