// Chooses what to say about one object, by trimming each proposal and taking the easiest.

import ./centering
import ./description { Description, Detail, by_attributes }
import ./locating
import ./plan { Plan, unlimited }
import ./proposing
import ./request { Request }
import ./rules { are_enough, follows_preference, is_plain_if_enough, stays_within, suits }
import ./scene { Scene }

// Returns the easiest description that's found, or none if nothing singles out the object. Its
// landmarks come from the plan, and it has none of the avoided parts. Rows and corners that would
// take it over the budget aren't tried.
pub fn choose(
  scene: Scene,
  plan: Plan,
  object: Int,
  request: Request,
  budget: Int = unlimited,
) -> Description? {
  claim if result is some(chosen) {
    chosen.object == object
      and chosen.is_just_enough(scene)
      and plan.has_landmarks_of(chosen.details)
      and suits(chosen, scene, request)
      and follows_preference(chosen, scene)
  }

  // If its attributes are enough, an object is always described.
  claim if by_attributes(scene, object).identifies(scene.things) { result is not none }

  trimmed = proposing.proposals(scene, plan, object, request, budget)
    .map(proposal => with_plainest_middles(scene, shortest_form(scene, proposal, request), request))
  easiest = try easiest_of(scene, plan, trimmed)
  if object == request.target {
    with_plainest_landmarks(scene, plan, easiest, request)
  } else {
    easiest
  }
}

// Of those with the least cost, this returns the first. But a middle's place isn't known until it
// has been trimmed, so a tie with one is settled here.
fn easiest_of(scene: Scene, plan: Plan, descriptions: [Description]) -> Description? {
  claim if result is some(easiest) {
    any each in descriptions { identical(each, easiest) }
  } else {
    descriptions.is_empty()
  }

  first = try descriptions.min_by(each => plan.cost(each))
  if first.rank is none or not descriptions.any(each => each.rank is some(:middle(_))) {
    return first
  }

  tied = descriptions.filter(each => plan.cost(each) == plan.cost(first))
  finalists = tied.filter(each => each.rank is some(:middle(_)))
    + tied.filter(each => each.rank is not some(:middle(_))).first_items(1)
  finalists.min_by(each => centering.precedence(scene, each))
}

// Swaps landmarks for easier ones, for as long as any will do.
pub fn with_plainest_landmarks(
  scene: Scene,
  plan: Plan,
  description: Description,
  request: Request,
) -> Description {
  proved require description.is_just_enough(scene)
    and plan.has_landmarks_of(description.details)
    and suits(description, scene, request)
    and follows_preference(description, scene)
  claim result.object == description.object
    and result.is_just_enough(scene)
    and plan.has_landmarks_of(result.details)
    and suits(result, scene, request)
    and follows_preference(result, scene)

  var plainest = description
  while locating.with_plainer_landmark(scene, plan, plainest, request) is some(plainer) {
    plainest = with_plainest_middles(scene, shortest_form(scene, plainer, request), request)
  }

  plainest
}

// Says "middle" wherever it can be said, with the plainest attributes beside it.
pub fn with_plainest_middles(
  scene: Scene,
  description: Description,
  request: Request,
) -> Description {
  proved require description.is_just_enough(scene)
    and suits(description, scene, request)
    and follows_preference(description, scene)
  claim result.object == description.object
    and result.is_just_enough(scene)
    and result.has_locations_from(description)
    and suits(result, scene, request)
    and follows_preference(result, scene)

  var plainest = description
  while centering.plainer(scene, plainest, request) is some(plainer) {
    plainest = shortest_form(scene, plainer, request)
  }

  plainest
}

// Trims a proposal. This is a function of its own for the proof that preference is followed.
fn shortest_form(scene: Scene, proposal: Description, request: Request) -> Description {
  proved require proposal.identifies(scene.things) and is_plain_if_enough(proposal, scene)
  claim result.is_just_enough(scene) and follows_preference(result, scene)
  claim result.object == proposal.object
    and result.kind == proposal.kind
    and result.is_within(proposal)

  // Where attributes are enough, none is kept for the sake of "other".
  is_careful = request.strategy.is_careful
    and not by_attributes(scene, proposal.object).singles_out(scene.things)
  shortest = proposal.trimmed(scene, is_careful)
  spec adjectives = scene.things[proposal.object].adjectives
  spec extra = proposal.details.size - adjectives.size
  prove every count in 0..=adjectives.size {
    if are_enough(scene, proposal.object, count) { stays_within(shortest, adjectives[..count]) }
  } by {
    prove are_enough(scene, proposal.object, adjectives.size)
    prove every at in 0..count {
      identical(
        proposal.cut_to(extra + count).details[extra + at],
        Detail.adjective(adjectives[at]),
      )
    }

    prove proposal.cut_to(extra + count).identifies(scene.things)
  }

  shortest
}
