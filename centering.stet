// Looks again for a middle in a description that has been trimmed or changed.
//
// Trimming drops one part at a time, which misses a middle: there's none among four objects, though
// there may be among three and among five. And it can leave "the second jar from the left" of
// three.

import ./description { Description, Detail, Rank }
import ./grid
import ./middles
import ./ranking
import ./request { Request }
import ./rules { suits }
import ./scene { Scene }
import ./thing { Adjective }

// Returns the description with a middle in place of an ordinal, or with plainer attributes beside
// its middle, if that still singles out the object.
pub fn plainer(scene: Scene, description: Description, request: Request) -> Description? {
  proved require suits(description, scene, request)
  claim if result is some(found) {
    found.object == description.object
      and found.identifies(scene.things)
      and found.has_locations_from(description)
      and suits(found, scene, request)
      and (description.rank is not none or description.uses_grid())
  }

  for at, detail in description.details {
    :line(line) = detail else continue
    var centered = description
    centered.details[at] = :line(grid.as_middle(scene, description, line, request) else continue)
    if centered.singles_out(scene.things) { return centered }
  }

  rank = try middle_for(scene, try description.rank)
  rest = description.details.filter(detail => detail is not :adjective(_))
  for adjectives in attribute_choices(scene, description) {
    details = adjectives.map(each => Detail.adjective(each)) + rest
    centered = Description { ..description, details, rank }
    if centered.singles_out(scene.things)
        and not ranking.gives_way(scene, centered, rank, request) {
      return centered
    }
  }

  none
}

// Returns the middle that a rank is, or might be.
fn middle_for(scene: Scene, rank: Rank) -> Rank? {
  match rank {
    :middle(_) => rank
    :nth(place) if place.number is 2 | 3 =>
      Rank.middle(try middles.of_scale(scene.middles, place.direction.scale))
    :nth(_) | :corner(_, _) => none
  }
}

// An ordinal tries the first few preferred attributes, and then its own. A middle swaps one of its
// own for the first few of those that are preferred to it. "Few" starts at none.
fn attribute_choices(scene: Scene, description: Description) -> List<List<Adjective>> {
  said = description.adjectives()
  own = scene.things[description.object].adjectives
  var choices = List<List<Adjective>>()
  if description.rank is some(:nth(_)) {
    for count in 0..=said.size { choices.push(own[..count]) }
    choices.push_unique(said)
    return choices
  }

  for at, adjective in reverse said {
    preferred = own.find(adjective) else panic("it's the object's own")
    for count in 0..=preferred { choices.push(own[..count] + said[at + 1..]) }
  }

  choices
}

// Orders comparisons by place and then by scale. A middle is the second or third place, and comes
// after an ordinal that it ties with. A description with no comparison comes last.
pub fn precedence(scene: Scene, description: Description) -> (Int, Int, Bool) {
  match description.rank {
    some(:nth(place)) => (place.number, place.direction.scale, false)
    some(:middle(middle)) => {
      objects = description.first_fitting(scene.things)
      direction = middle.directions.first_where(
        each => middles.along(scene.things, objects, each) is not none
      ) else panic("it has been checked")
      (1 + objects.size / 2, direction.scale, true)
    }
    some(:corner(_, _)) | none => (Int.max_value(), 0, false)
  }
}
