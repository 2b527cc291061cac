// Chooses what to say about one object.

import ./description { Description, Detail, Rank }
import ./scene { Direction, Scene }

// Returns the object's kind with all of its attributes, the preferred ones first.
pub fn by_attributes(scene: Scene, object: Int) -> Description {
  thing = scene.things[object]
  details = thing.adjectives.map(adjective => Detail.adjective(adjective))
  Description { object, kind: thing.kind, details }
}

// Returns the easiest description that's found, or none if nothing singles out the object.
pub fn choose(scene: Scene, object: Int) -> Description? {
  claim if result is some(chosen) {
    chosen.object == object and chosen.is_just_enough(scene.things)
  }

  usable = proposals(scene, object).filter(proposal => proposal.singles_out(scene.things))
  usable.map(proposal => proposal.trimmed(scene.things)).min_by(each => effort(each))
}

// Returns descriptions that are worth trying. They may say too much, or too little.
fn proposals(scene: Scene, object: Int) -> List<Description> {
  plain = by_attributes(scene, object)
  if plain.singles_out(scene.things) { [plain] } else { ranked(scene, plain) }
}

// Returns the description with each rank that a listener could work out, the lowest places first.
fn ranked(scene: Scene, description: Description) -> List<Description> {
  rivals = description.rivals(scene.things)
  ranks = scene.directions.filter_map(
    direction => rank_among(scene, description.object, rivals, direction)
  )
  ranks.sorted_by(rank => rank.place).map(rank => Description { ..description, rank })
}

// Returns none unless a listener can count up to the object. That takes a measure for every rival,
// and no tie on the way: behind two boxes that tie, the next could be called second or third.
fn rank_among(scene: Scene, object: Int, rivals: [Int], direction: Direction) -> Rank? {
  own = try scene.things[object].along(direction)
  var counted: List<F64> = [own]
  for rival in rivals {
    value = try scene.things[rival].along(direction)
    if not direction.tells_apart(value, own) { return none }
    if value < own { counted.push(value) }
  }

  counted.sort_by(value => value)
  for at in 1..counted.size {
    if not direction.tells_apart(counted[at - 1], counted[at]) { return none }
  }

  Rank { direction, place: counted.size }
}

// Roughly how much work a description is for a listener, where an attribute counts as 1.
fn effort(description: Description) -> Int {
  description.details.size + match description.rank {
    none => 0
    some(rank) if rank.place == 1 => 2
    some(rank) => 3 + min(rank.place, 10)
  }
}
