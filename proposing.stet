// Proposes ways to single out one object, for choice.stet to trim and choose among.

import ./description { Description, Detail, by_attributes }
import ./grid
import ./locating { Narrowing }
import ./plan { Plan, unlimited }
import ./ranking
import ./request { Request }
import ./rules { is_plain_if_enough, suits }
import ./scene { Scene }

// Returns descriptions that single out the object. They may say too much. Rows and corners
// that would take one over the budget aren't tried.
pub fn proposals(
  scene: Scene,
  plan: Plan,
  object: Int,
  request: Request,
  budget: Int,
) -> List<Description> {
  claim are_proposals(result, object, scene, plan, request)
  claim every each in result { is_plain_if_enough(each, scene) }
  claim if by_attributes(scene, object).identifies(scene.things) { not result.is_empty() }

  plain = by_attributes(scene, object)
  var starts: List<Description> = [plain]
  if with_other(scene, plain, request) is some(other) { starts.insert(0, other) }
  enough = starts.filter(start => start.singles_out(scene.things))
  prove identical(starts[starts.size - 1], plain)
  prove if plain.identifies(scene.things) { not enough.is_empty() }
  if not enough.is_empty() { return enough }

  var longer = List<Description>()
  for start in starts {
    longer.append(by_locations_and_ranks(scene, plan, start, request))
    if not request.strategy.may_use_grids or scene.axes_for(start.kind).is_empty() { continue }
    longer.append(by_lines_and_corners(scene, plan, start, request, budget))
  }

  longer
}

// Adds "other" as the most preferred detail, if something was mentioned and the object wasn't.
fn with_other(scene: Scene, plain: Description, request: Request) -> Description? {
  if plain.object != request.target { return none }
  mentioned = request.mentioned
  if mentioned.is_empty() or mentioned.has(scene.things[plain.object].id) { return none }
  other = Detail.other_than(mentioned)
  if request.avoided.has(:detail(plain.object, other)) { return none }
  Description { ..plain, details: [other] + plain.details }
}

// Adds locations for as long as they rule out rivals, and tries a rank in place of each one. It
// stops early once the locations alone take more effort than a ranked description that works.
fn by_locations_and_ranks(
  scene: Scene,
  plan: Plan,
  start: Description,
  request: Request,
) -> List<Description> {
  proved require is_start(start, scene, request)
  claim are_proposals(result, start.object, scene, plan, request)

  locations = locating.locations_of(scene, plan, start.object, request)
  var narrowing = Narrowing(scene, locations, start.rivals(scene.things))
  var found = List<Description>(), description = start, least_effort = unlimited
  while not narrowing.rivals.is_empty() {
    invariant is_extensible(description, start.object, scene, plan, request)
    invariant every detail in description.details { detail is not :line(_) }
    invariant are_proposals(found, start.object, scene, plan, request)

    ranks = ranking.places(scene, start.object, narrowing.rivals)
    for each in ranking.ranked(scene, description, ranks, request) {
      if not each.singles_out(scene.things) { continue }
      least_effort = min(least_effort, plan.effort(each))
      found.push(each)
    }

    location = narrowing.most_telling(plan) else return found
    description.details.push(location)
    if plan.effort(description) - plan.effort(start) > least_effort { return found }
    narrowing.narrow(scene, location)
  }

  if not description.singles_out(scene.things) { panic("each rival has been ruled out") }
  found + [description]
}

// Adds landmarks for as long as they rule out rivals, and tries lines and corners in place of each
// one. It leaves out whatever adds more effort than the budget, or than a description that works.
//
// Attributes don't narrow a count of lines, so every object with the noun is a rival, since any of
// them could spoil the rows.
fn by_lines_and_corners(
  scene: Scene,
  plan: Plan,
  start: Description,
  request: Request,
  budget: Int,
) -> List<Description> {
  proved require is_start(start, scene, request)
  claim are_proposals(result, start.object, scene, plan, request)

  var landmarks = locating.locations_of(scene, plan, start.object, request)
  landmarks.retain(location => location is :landmark(_, _))
  var narrowing = Narrowing(scene, landmarks, start.counted().rivals(scene.things))
  var found = List<Description>(), description = start, least_effort = budget
  while not narrowing.rivals.is_empty() {
    invariant is_extensible(description, start.object, scene, plan, request)
    invariant every detail in description.details { detail is not :indefinite(_, _) }
    invariant are_proposals(found, start.object, scene, plan, request)

    for each in grid.placed(scene, description, request) {
      if plan.effort(each) - plan.effort(start) > least_effort { continue }
      if not each.singles_out(scene.things) { continue }
      least_effort = min(least_effort, plan.effort(each))
      found.push(each)
    }

    landmark = narrowing.most_telling(plan) else break
    description.details.push(landmark)
    if plan.effort(description) - plan.effort(start) > least_effort { break }
    narrowing.narrow(scene, landmark)
  }

  found
}

// Whether a description has nothing but attributes, and perhaps "other".
spec fn is_start(start: Description, scene: Scene, request: Request) -> Bool {
  suits(start, scene, request)
    and start.rank is none
    and every detail in start.details { detail is :adjective(_) | :other_than(_) }
}

// Whether a description of the object keeps the rules so far, and has no rank yet.
spec fn is_extensible(
  description: Description,
  object: Int,
  scene: Scene,
  plan: Plan,
  request: Request,
) -> Bool {
  description.object == object
    and description.rank is none
    and plan.has_landmarks_of(description.details)
    and suits(description, scene, request)
}

spec fn are_proposals(
  found: [Description],
  object: Int,
  scene: Scene,
  plan: Plan,
  request: Request,
) -> Bool {
  every each in found {
    each.object == object
      and each.identifies(scene.things)
      and plan.has_landmarks_of(each.details)
      and suits(each, scene, request)
  }
}
