// Puts a description into words.

import ./description { Description, Rank }
import ./scene { Adjective, Scene }

pub fn phrase(scene: Scene, description: Description) -> Text {
  var adjectives = List<Adjective>()
  for detail in description.details {
    match detail {
      :adjective(adjective) => adjectives.push(adjective)
    }
  }

  var words: List<Text> = ["the"]
  if description.rank is some(rank) {
    words.push(rank_before_noun(rank, description.rivals(scene.things).size))
  }

  for adjective in adjectives.sorted_by(each => each.slot) { words.push(adjective.word) }
  words.push(description.kind)
  if description.rank is some(rank) and rank_after_noun(rank) is some(text) { words.push(text) }
  words.join(" ")
}

fn rank_before_noun(rank: Rank, rival_count: Int) -> Text {
  words = rank.direction.words
  if rank.place == 1 {
    return if rival_count == 1 { words.of_two } else { words.of_many }
  }

  if words.counted_from is none {
    "{ordinal(rank.place)} {words.of_many}"
  } else {
    ordinal(rank.place)
  }
}

fn rank_after_noun(rank: Rank) -> Text? {
  origin = try rank.direction.words.counted_from
  if rank.place == 1 { none } else { "from {origin}" }
}

const ordinal_words: List<Text> = [
  "first", "second", "third", "fourth", "fifth", "sixth", "seventh", "eighth", "ninth", "tenth",
]

fn ordinal(place: Int) -> Text {
  if place <= ordinal_words.size { return ordinal_words[place - 1] }
  "{place}{ordinal_suffix(place / 10 % 10, place % 10)}"
}

table ordinal_suffix(tens: Int, units: Int) -> Str {
  1 | _ => "th"
  _ | 1 => "st"
  _ | 2 => "nd"
  _ | 3 => "rd"
  _ | _ => "th"
}

expect [2, 10, 11, 13, 21, 22, 23, 24, 112].map(ordinal).join(" ")
  == "second tenth 11th 13th 21st 22nd 23rd 24th 112th"
