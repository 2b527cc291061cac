// Finds the comparisons, ordinals and middles that could be said of an object.

import ./description { Description, Place, Rank }
import ./direction { Direction }
import ./hearing
import ./middles
import ./request { Request }
import ./scene { Scene }

// Returns the description with each of the ranks that can be said.
pub fn ranked(
  scene: Scene,
  description: Description,
  ranks: [Rank],
  request: Request,
) -> List<Description> {
  // "The other largest box" wouldn't be heard as the largest of the others.
  if description.details.any(detail => detail is :other_than(_)) { return [] }
  sayable = ranks.filter_map(rank => sayable_rank(scene, description, rank, request))
  sayable.map(rank => Description { ..description, rank })
}

// Returns each place that a listener might work out, the lowest first, and then any middle.
pub fn places(scene: Scene, object: Int, rivals: [Int]) -> List<Rank> {
  found = scene.directions.filter_map(direction => place_among(scene, object, rivals, direction))
  ranks = found.sorted_by(place => place.number).map(place => Rank.nth(place))
  if not middles.is_three_or_five(rivals.size + 1) { return ranks }
  own = scene.middles.filter(middle => middle.among(scene.things, rivals + [object]) == object)
  ranks + own.map(middle => Rank.middle(middle))
}

// Returns the rank in words that don't give way. Where "the left glove" could be misheard, "the
// leftmost glove" may do.
pub fn sayable_rank(
  scene: Scene,
  description: Description,
  take rank: Rank,
  request: Request,
) -> Rank? {
  if not gives_way(scene, description, rank, request) { return rank }
  :nth(place) = take rank else return none
  longer = Rank.nth(Place { ..place, direction: place.direction.as_of_many() })
  if gives_way(scene, description, longer, request) { none } else { longer }
}

pub fn gives_way(scene: Scene, description: Description, rank: Rank, request: Request) -> Bool {
  if rank is :middle(_) and not request.strategy.may_use_middles { return true }
  request.avoided.has(:rank(description.object, rank))
    or (request.strategy.is_careful
      and not hearing.is_clear(scene, Description { ..description, rank }))
}

// Returns none if a rival has no measure, or ties with the object. Ties between rivals take a sort
// to find, so they're left to the check that every proposal gets.
fn place_among(scene: Scene, object: Int, rivals: [Int], direction: Direction) -> Place? {
  own = try scene.things[object].along(direction)
  var number = 1
  for rival in rivals {
    value = try scene.things[rival].along(direction)
    if not direction.tells_apart(value, own) { return none }
    if value < own { number += 1 }
  }

  Place { direction, number }
}
