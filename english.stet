// Puts a description into words.

import ./description { Description, Rank }
import ./plan { Plan }
import ./scene { Adjective, Scene }

// Some words that say where an object is, such as "on the table". It's nested if the landmark has
// a location of its own.
data Location { text: Text, is_nested: Bool }

pub fn phrase(scene: Scene, plan: Plan, object: Int, is_landmark: Bool = false) -> Text {
  claim terminates
  decreases plan.entries[object].order

  description = plan.entries[object].description
  var words: List<Text> = ["the"]
  var adjectives = List<Adjective>(), locations = List<Location>()
  for detail in description.details {
    match detail {
      :other_than(_) => words.push("other")
      :adjective(adjective) => adjectives.push(adjective)
      :landmark(relation, landmark) => locations.push(Location {
        // allow(deep-input): the caller has checked the phrase against max_landmarks.
        text: "{relation} {phrase(scene, plan, landmark, is_landmark: true)}",
        is_nested: not plan.entries[landmark].description.landmarks().is_empty(),
      })
      :indefinite(to, given) => {
        is_another = to.kind == description.kind and given is "a" | "an"
        text = "{to.relation} {if is_another { "another" } else { given }} {to.kind}"
        locations.push(Location { text, is_nested: false })
      }
    }
  }

  if description.rank is some(rank) {
    words.push(rank_before_noun(rank, description.rivals(scene.things).size))
  }

  for adjective in adjectives.sorted_by(each => each.slot) { words.push(adjective.word) }
  words.push(description.kind)
  if description.rank is some(rank) and rank_after_noun(rank) is some(text) { words.push(text) }
  if not locations.is_empty() { words.push(joined(locations, is_landmark)) }
  words.join(" ")
}

// In "the cup on the table by the door and near the lamp", either the cup or the table could be
// near the lamp. So nested locations go last, and where there's still doubt, "that is both" marks
// the noun that has several.
fn joined(locations: [Location], is_landmark: Bool) -> Text {
  var texts = locations.sorted_by(each => each.is_nested).map(each => each.text)
  last = texts.pop() else panic("there's a location to join")
  if texts.is_empty() { return last }
  list = "{texts.join(", ")} and {last}"
  is_in_doubt = is_landmark or locations.count(each => each.is_nested) > 1
  if not is_in_doubt { return list }
  if locations.size == 2 { "that is both {list}" } else { "that is {list}" }
}

fn rank_before_noun(rank: Rank, rival_count: Int) -> Text {
  words = rank.direction.words
  if rank.place == 1 {
    return if rival_count == 1 { words.of_two } else { words.of_many }
  }

  if words.counted_from is none {
    "{ordinal(rank.place)} {words.of_many}"
  } else {
    ordinal(rank.place)
  }
}

fn rank_after_noun(rank: Rank) -> Text? {
  origin = try rank.direction.words.counted_from
  if rank.place == 1 { none } else { "from {origin}" }
}

// Guesses the indefinite article from a noun's spelling.
pub fn article(noun: Str) -> Text {
  lower = noun.lower_ascii()
  if ["eu", "ewe", "uk", "uni", "usb", "use", "ute"].any(start => lower.starts_with(start)) {
    return "a"
  }

  if ["a", "e", "i", "o", "u", "heir", "hour"].any(start => lower.starts_with(start)) {
    "an"
  } else {
    "a"
  }
}

expect ["box", "Urn", "unicorn", "hourglass"].map(noun => article(noun)) == ["a", "an", "a", "an"]

const ordinal_words: List<Text> = [
  "first", "second", "third", "fourth", "fifth", "sixth", "seventh", "eighth", "ninth", "tenth",
]

fn ordinal(place: Int) -> Text {
  if place <= ordinal_words.size { return ordinal_words[place - 1] }
  "{place}{ordinal_suffix(place / 10 % 10, place % 10)}"
}

table ordinal_suffix(tens: Int, units: Int) -> Str {
  1 | _ => "th"
  _ | 1 => "st"
  _ | 2 => "nd"
  _ | 3 => "rd"
  _ | _ => "th"
}

expect [2, 10, 11, 13, 21, 22, 23, 24, 112].map(ordinal).join(" ")
  == "second tenth 11th 13th 21st 22nd 23rd 24th 112th"
