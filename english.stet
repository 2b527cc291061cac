// Puts a description into words.

import ./description { Description, Detail, Part, Place }
import ./middles { Middle }
import ./plan { Plan }
import ./scene { Scene }
import ./spelling { sound_of }
import ./thing { Adjective }

// The job that some words do in a phrase.
pub type WordClass =
  | the
  | other
  | comparison  // "larger", "largest" or "middle", by itself.
  | corner      // Either word of "top left".
  | ordinal
  | superlative  // The "largest" in "second largest".
  | adjective
  | noun
  | origin     // "from the left"
  | joiner     // "and", a comma, "that is" or "that is both"
  | next_line  // The "and" or the comma between a row and a column.
  | relation
  | article

// The terms that don't come from the caller, apart from ordinals.
pub const own_terms: List<(Text, WordClass)> = [
  ("the", :the),
  ("other", :other),
  ("a", :article),
  ("an", :article),
  ("another", :article),
  ("and", :joiner),
  (",", :joiner),
  ("that is", :joiner),
  ("that is both", :joiner),
]

pub const own_line_terms: List<(Text, WordClass)> = [
  ("in", :relation),
  ("and", :next_line),
  (",", :next_line),
]

// One term of a phrase. `part` is what brought it in, and is none for a kind, an attribute or the
// first "the".
pub data Piece { text: Text, class: WordClass, part: Part? = none }

pub fn text_of(pieces: [Piece]) -> Text {
  var text = ""
  for at, piece in pieces {
    if at > 0 and not (piece.class is :joiner | :next_line and piece.text == ",") { text.add(" ") }
    text.add(piece.text)
  }

  text
}

pub fn phrase(scene: Scene, plan: Plan, object: Int) -> List<Piece> {
  var pieces: List<Piece> = [Piece { text: "the", class: :the }]
  add_description(edit pieces, scene, plan, object, is_landmark: false)
  pieces
}

// Adds all that comes after an object's "the".
fn add_description(
  edit pieces: List<Piece>,
  scene: Scene,
  plan: Plan,
  object: Int,
  is_landmark: Bool,
) {
  claim terminates
  decreases plan.entries[object].order

  description = plan.entries[object].description
  pieces.append(before_locations(scene, description))

  // In "the cup on the table by the door and near the lamp", either the cup or the table could be
  // near the lamp, and likewise after "the table in the top row". Where their order leaves such a
  // doubt, "that is both" marks the noun that has several locations.
  locations = locations_as_said(plan, description)
  is_in_doubt = is_landmark
    or (locations.find_where(location => says_where(plan, location)) is some(first)
      and first < locations.size - 1)
  for at, location in locations {
    part = Part.detail(object, location)
    if joiner(at, locations.size, is_in_doubt) is some(text) {
      pieces.push(Piece { text, class: :joiner, part })
    }

    if location is :landmark(relation, landmark) {
      pieces.push(Piece { text: relation, class: :relation, part })
      pieces.push(Piece { text: "the", class: :the, part })

      // allow(deep-input): the caller has checked the phrase against max_landmarks.
      add_description(edit pieces, scene, plan, landmark, is_landmark: true)
    } else if location is :indefinite(to, given) {
      is_another = to.kind == description.kind and sound_of(given) is "a" | "an"
      pieces.push(Piece { text: to.relation, class: :relation, part })
      pieces.push(Piece { text: if is_another { "another" } else { given }, class: :article, part })
      pieces.push(Piece { text: to.kind, class: :noun })
    }
  }
}

pub fn locations_as_said(plan: Plan, description: Description) -> List<Detail> {
  locations = description.details.filter(detail => detail.is_location())
  locations.sorted_by(location => lateness(plan, location, locations.size))
}

// Of a noun's `count` locations, those with a higher number are said later. A landmark's own
// landmarks go last. Its row may stay first in a pair, since "both" shows that another will follow.
fn lateness(plan: Plan, location: Detail, count: Int) -> Int {
  :landmark(_, landmark) = location else return 0
  if not plan.entries[landmark].description.landmarks().is_empty() { return 2 }
  if count > 2 and says_where(plan, location) { 1 } else { 0 }
}

// Whether a location's landmark has a landmark or a line of its own.
fn says_where(plan: Plan, location: Detail) -> Bool {
  :landmark(_, landmark) = location else return false
  plan.entries[landmark].description.details.any(detail => detail is :landmark(_, _) | :line(_))
}

// Returns what goes before the location at this position in a list of them.
fn joiner(at: Int, count: Int, is_in_doubt: Bool) -> Text? {
  if at > 0 {
    return if at == count - 1 { "and" } else { "," }
  }

  if count == 1 or not is_in_doubt { return none }
  if count == 2 { "that is both" } else { "that is" }
}

pub fn before_locations(scene: Scene, description: Description) -> List<Piece> {
  object = description.object
  var pieces = List<Piece>(), adjectives = List<Adjective>()
  for detail in description.details {
    match detail {
      :other_than(_) =>
        pieces.push(Piece { text: "other", class: :other, part: :detail(object, detail) })
      :adjective(adjective) => adjectives.push(adjective)
      :landmark(_, _) | :indefinite(_, _) | :line(_) => {}
    }
  }

  var name = adjectives
    .sorted_by(each => each.slot)
    .map(each => Piece { text: each.word, class: :adjective })
  name.push(Piece { text: description.kind, class: :noun })
  if description.rank is some(rank) {
    part = Part.rank(object, rank)
    name = match rank {
      :nth(place) => with_place(name, place, description.rivals(scene.things).size + 1, part)
      :middle(middle) => with_middle(name, middle, part)
      :corner(one, other) =>
        [one, other].map(end => Piece { text: end.words.of_two, class: :corner, part }) + name
    }
  }

  pieces + name + line_names(scene, description)
}

// Puts a comparison or an ordinal around the name of one of `count` objects or lines.
fn with_place(name: [Piece], place: Place, count: Int, part: Part) -> List<Piece> {
  words = place.direction.words
  if place.number == 1 {
    text = if count == 2 { words.of_two } else { words.of_many }
    return [Piece { text, class: :comparison, part }] + name
  }

  nth = Piece { text: ordinal(place.number), class: :ordinal, part }
  if words.counted_from is some(origin) {
    [nth] + name + [Piece { text: "from {origin}", class: :origin, part }]
  } else {
    [nth, Piece { text: words.of_many, class: :superlative, part }] + name
  }
}

fn with_middle(name: [Piece], middle: Middle, part: Part) -> List<Piece> {
  [Piece { text: middle.word, class: :comparison, part }] + name
}

// "In the top row" has the classes of a landmark, since that's how it sounds.
fn line_names(scene: Scene, description: Description) -> List<Piece> {
  lines = description.lines()
  var pieces = List<Piece>()
  for at, line in lines {
    part = Part.detail(description.object, :line(line))
    direction = line.direction
    noun = direction.line else panic("only a scale with a word for them has lines")
    bands = description.counted().bands(scene.things, direction) else panic("it has been checked")
    if joiner(at, lines.size, is_in_doubt: false) is some(text) {
      pieces.push(Piece { text, class: :next_line, part })
    } else {
      pieces.push(Piece { text: "in", class: :relation, part })
    }

    pieces.push(Piece { text: "the", class: :the, part })
    name = [Piece { text: noun, class: :noun, part }]
    pieces.append(match line.place {
      :nth(number) => with_place(name, Place { direction, number }, bands.size, part)
      :middle(middle) => with_middle(name, middle, part)
    })
  }

  pieces
}

// Guesses the indefinite article from a noun's spelling.
pub fn article(noun: Str) -> Text {
  lower = sound_of(noun)
  if ["eu", "ewe", "uk", "uni", "usb", "use", "ute"].any(start => lower.starts_with(start)) {
    return "a"
  }

  if ["a", "e", "i", "o", "u", "heir", "hour"].any(start => lower.starts_with(start)) {
    "an"
  } else {
    "a"
  }
}

expect ["box", "Urn", "unicorn", "hourglass"].map(noun => article(noun)) == ["a", "an", "a", "an"]

const ordinal_words: List<Text> = [
  "first", "second", "third", "fourth", "fifth", "sixth", "seventh", "eighth", "ninth", "tenth",
]

fn ordinal(place: Int) -> Text {
  if place <= ordinal_words.size { return ordinal_words[place - 1] }
  "{place}{ordinal_suffix(place / 10 % 10, place % 10)}"
}

pub fn is_ordinal(word: Text) -> Bool {
  if ordinal_words.has(word) { return true }
  word.first_bytes(max(word.size - 2, 0)).to_int() is some(place)
    and place > 0
    and ordinal(place) == word
}

test is_ordinal {
  "second" => true
  "22nd"   => true
  "22th"   => false
  "0th"    => false
  "a"      => false
}

table ordinal_suffix(tens: Int, units: Int) -> Str {
  1 | _ => "th"
  _ | 1 => "st"
  _ | 2 => "nd"
  _ | 3 => "rd"
  _ | _ => "th"
}

expect [2, 10, 11, 13, 21, 22, 23, 24, 112].map(ordinal).join(" ")
  == "second tenth 11th 13th 21st 22nd 23rd 24th 112th"
