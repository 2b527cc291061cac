// Chooses what to say about one object.

import ./centering
import ./description { Description, Detail, by_attributes }
import ./grid
import ./locating
import ./plan { Plan, unlimited }
import ./ranking
import ./request { Request }
import ./rules { are_enough, follows_preference, is_plain_if_enough, stays_within, suits }
import ./scene { Scene }

// Returns the easiest description that's found, or none if nothing singles out the object. Its
// landmarks come from the plan, and it has none of the avoided parts. Rows and corners that would
// take it over the budget aren't tried.
pub fn choose(
  scene: Scene,
  plan: Plan,
  object: Int,
  request: Request,
  budget: Int = unlimited,
) -> Description? {
  claim if result is some(chosen) {
    chosen.object == object
      and chosen.is_just_enough(scene)
      and plan.has_landmarks_of(chosen.details)
      and suits(chosen, scene, request)
      and follows_preference(chosen, scene)
  }

  // If its attributes are enough, an object is always described.
  claim if by_attributes(scene, object).identifies(scene.things) { result is not none }

  trimmed = proposals(scene, plan, object, request, budget)
    .map(proposal => with_plainest_middles(scene, shortest_form(scene, proposal, request), request))
  easiest = try easiest_of(scene, plan, trimmed)
  if object == request.target {
    with_plainest_landmarks(scene, plan, easiest, request)
  } else {
    easiest
  }
}

// Of those with the least cost, this returns the first. But a middle's place isn't known until it
// has been trimmed, so a tie with one is settled here.
fn easiest_of(scene: Scene, plan: Plan, descriptions: [Description]) -> Description? {
  claim if result is some(easiest) {
    any each in descriptions { identical(each, easiest) }
  } else {
    descriptions.is_empty()
  }

  first = try descriptions.min_by(each => plan.cost(each))
  if first.rank is none or not descriptions.any(each => each.rank is some(:middle(_))) {
    return first
  }

  tied = descriptions.filter(each => plan.cost(each) == plan.cost(first))
  finalists = tied.filter(each => each.rank is some(:middle(_)))
    + tied.filter(each => each.rank is not some(:middle(_))).first_items(1)
  finalists.min_by(each => centering.precedence(scene, each))
}

pub fn with_plainest_landmarks(
  scene: Scene,
  plan: Plan,
  description: Description,
  request: Request,
) -> Description {
  proved require description.is_just_enough(scene)
    and plan.has_landmarks_of(description.details)
    and suits(description, scene, request)
    and follows_preference(description, scene)
  claim result.object == description.object
    and result.is_just_enough(scene)
    and plan.has_landmarks_of(result.details)
    and suits(result, scene, request)
    and follows_preference(result, scene)

  var plainest = description
  while locating.with_plainer_landmark(scene, plan, plainest, request) is some(plainer) {
    plainest = with_plainest_middles(scene, shortest_form(scene, plainer, request), request)
  }

  plainest
}

pub fn with_plainest_middles(
  scene: Scene,
  description: Description,
  request: Request,
) -> Description {
  proved require description.is_just_enough(scene)
    and suits(description, scene, request)
    and follows_preference(description, scene)
  claim result.object == description.object
    and result.is_just_enough(scene)
    and result.has_locations_from(description)
    and suits(result, scene, request)
    and follows_preference(result, scene)

  var plainest = description
  while centering.plainer(scene, plainest, request) is some(plainer) {
    plainest = shortest_form(scene, plainer, request)
  }

  plainest
}

// Trims a proposal. This is a function of its own for the proof that preference is followed.
fn shortest_form(scene: Scene, proposal: Description, request: Request) -> Description {
  proved require proposal.identifies(scene.things) and is_plain_if_enough(proposal, scene)
  claim result.is_just_enough(scene) and follows_preference(result, scene)
  claim result.object == proposal.object
    and result.kind == proposal.kind
    and result.is_within(proposal)

  // Where attributes are enough, none is kept for the sake of "other".
  is_careful = request.strategy.is_careful
    and not by_attributes(scene, proposal.object).singles_out(scene.things)
  shortest = proposal.trimmed(scene, is_careful)
  spec adjectives = scene.things[proposal.object].adjectives
  spec extra = proposal.details.size - adjectives.size
  prove every count in 0..=adjectives.size {
    if are_enough(scene, proposal.object, count) { stays_within(shortest, adjectives[..count]) }
  } by {
    prove are_enough(scene, proposal.object, adjectives.size)
    prove every at in 0..count {
      identical(
        proposal.cut_to(extra + count).details[extra + at],
        Detail.adjective(adjectives[at]),
      )
    }

    prove proposal.cut_to(extra + count).identifies(scene.things)
  }

  shortest
}

// Returns descriptions that single out the object. They may say too much.
fn proposals(
  scene: Scene,
  plan: Plan,
  object: Int,
  request: Request,
  budget: Int,
) -> List<Description> {
  claim every each in result {
    each.object == object and plan.has_landmarks_of(each.details) and suits(each, scene, request)
  }

  claim every each in result { each.identifies(scene.things) }
  claim every each in result { is_plain_if_enough(each, scene) }
  claim if by_attributes(scene, object).identifies(scene.things) { not result.is_empty() }

  plain = by_attributes(scene, object)
  var starts: List<Description> = [plain]
  if with_other(scene, plain, request) is some(other) { starts.insert(0, other) }
  enough = starts.filter(start => start.singles_out(scene.things))
  prove identical(starts[starts.size - 1], plain)
  prove if plain.identifies(scene.things) { not enough.is_empty() }
  if not enough.is_empty() { return enough }

  var longer = List<Description>()
  for start in starts {
    longer.append(extended(scene, plan, start, request))
    if not request.strategy.may_use_grids or scene.axes_for(start.kind).is_empty() { continue }
    longer.append(extended(scene, plan, start, request, by_grid: true, budget))
  }

  longer
}

// Adds "other" as the most preferred detail, if something was mentioned and the object wasn't.
fn with_other(scene: Scene, plain: Description, request: Request) -> Description? {
  if plain.object != request.target { return none }
  mentioned = request.mentioned
  if mentioned.is_empty() or mentioned.has(scene.things[plain.object].id) { return none }
  other = Detail.other_than(mentioned)
  if request.avoided.has(:detail(plain.object, other)) { return none }
  Description { ..plain, details: [other] + plain.details }
}

// Adds landmarks for as long as they rule out rivals, and tries a rank in place of each one. It
// stops early once the landmarks alone take more effort than a ranked description that works.
//
// With `by_grid`, it tries lines and corners instead. Attributes don't narrow a count of lines, so
// every object with the noun is a rival, since any of them could spoil the rows.
fn extended(
  scene: Scene,
  plan: Plan,
  start: Description,
  request: Request,
  by_grid: Bool = false,
  budget: Int = unlimited,
) -> List<Description> {
  proved require plan.has_landmarks_of(start.details)
    and suits(start, scene, request)
    and start.rank is none
    and every detail in start.details { detail is :adjective(_) | :other_than(_) }
  claim every each in result {
    each.object == start.object
      and each.identifies(scene.things)
      and plan.has_landmarks_of(each.details)
      and suits(each, scene, request)
  }

  var locations = locating.locations_of(scene, plan, start.object, request)
  if by_grid { locations.retain(location => location is :landmark(_, _)) }
  var found = List<Description>(), description = start
  var rivals = if by_grid {
    start.counted().rivals(scene.things)
  } else {
    start.rivals(scene.things)
  }

  var rivals_left = locations.map(location => locating.count_fitting(scene, location, rivals))
  var least_effort = budget
  while not rivals.is_empty() {
    invariant description.object == start.object and plan.has_landmarks_of(description.details)
    invariant suits(description, scene, request) and description.rank is none
    invariant every detail in description.details {
      if by_grid { detail is not :indefinite(_, _) } else { detail is not :line(_) }
    }

    invariant every each in found {
      each.object == start.object
        and each.identifies(scene.things)
        and plan.has_landmarks_of(each.details)
        and suits(each, scene, request)
    }

    tries = if by_grid {
      grid.placed(scene, description, request)
    } else {
      ranking.ranked(scene, description, ranking.places(scene, start.object, rivals), request)
    }

    for each in tries {
      if by_grid and plan.effort(each) - plan.effort(start) > least_effort { continue }
      if not each.singles_out(scene.things) { continue }
      least_effort = min(least_effort, plan.effort(each))
      found.push(each)
    }

    location = locating.most_telling(plan, locations, rivals_left) else return found
    ruled_out = rivals.filter(rival => not location.is_true_of(scene.things[rival]))
    if ruled_out.is_empty() { return found }
    description.details.push(location)
    if plan.effort(description) - plan.effort(start) > least_effort { return found }

    rivals.retain(rival => location.is_true_of(scene.things[rival]))
    for at, each in locations {
      rivals_left[at] -= locating.count_fitting(scene, each, ruled_out)
    }
  }

  if by_grid { return found }
  if not description.singles_out(scene.things) { panic("each rival has been ruled out") }
  found + [description]
}
