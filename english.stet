// Puts a description into words.

import ./description { Description }
import ./scene { Adjective }

pub fn phrase(description: Description) -> Text {
  var adjectives = List<Adjective>()
  for detail in description.details {
    match detail {
      :adjective(adjective) => adjectives.push(adjective)
    }
  }

  var words: List<Text> = ["the"]
  for adjective in adjectives.sorted_by(each => each.slot) { words.push(adjective.word) }
  words.push(description.kind)
  words.join(" ")
}
