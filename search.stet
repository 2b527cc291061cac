// Finds descriptions for an object and the landmarks that it needs.
//
// Descriptions are settled from the easiest to the hardest, as in Dijkstra's shortest paths, and
// each may use only landmarks that are already settled. The search ends when the target is settled,
// so no landmark can use it. Trying each chain of landmarks in turn would take exponential time.
//
// Most possible landmarks are never settled before the target. So an object isn't described until
// the search has reached its floor, or one of its own landmarks has been settled.

import ./choice
import ./description { Description }
import ./floors
import ./plan { Plan, relation_effort, unlimited }
import ./reach { Reach }
import ./request { Request }
import ./scene { Scene }

// The easiest description so far of each object that isn't settled yet.
type Drafts = Map<Int, Description>

// A draft names too many landmarks to be put into words.
pub data TooManyLandmarks {}

// Returns a plan that's short enough to read back, or none if nothing singles out the target.
pub fn draft_for(scene: Scene, request: Request, max_landmarks: Size) -> Plan?
    fails TooManyLandmarks {
  claim if succeeds and result is some(draft) {
    draft.has(request.target) and is_sound(draft, scene, request)
  }

  claim if choice.by_attributes(scene, request.target).identifies(scene.things) {
    succeeds and result is not none
  }

  draft = try plan_for(scene, request)
  if draft.landmarks_named(request.target, max_landmarks) is none { fail TooManyLandmarks {} }
  draft
}

// Returns none if nothing singles out the target.
fn plan_for(scene: Scene, request: Request) -> Plan? {
  claim if result is some(found) {
    found.has(request.target) and is_sound(found, scene, request)
  }

  claim if choice.by_attributes(scene, request.target).identifies(scene.things) {
    result is not none
  }

  // If each seat is "next to" others, any of them could be a landmark, and placing them all is
  // slow. So among rows the search starts near the target, and what it finds limits its reach.
  target = request.target
  var known = Plan(), depth = if scene.has_lines() { 0 } else { scene.things.size }
  loop {
    // What's known may be returned, or added to by the next search.
    invariant is_sound(known, scene, request)

    reach = Reach(scene, target, depth, known)

    // Landmarks are kept until the target has a phrase, so that a budget can't cost it that phrase.
    is_fresh = known.has(target) or known.entries.is_empty()
    plan = settled(scene, request, reach, if is_fresh { Plan() } else { known })
    if not is_better(known, plan, target) { known = plan }
    if not reach.is_cut_short {
      if not known.has(target) { return none }
      if is_fresh { return known }
    }

    depth = 4 * depth + 1
  }
}

fn is_better(plan: Plan, other: Plan, target: Int) -> Bool {
  own = plan.entries.get(target) else return false
  rival = other.entries.get(target) else return true
  plan.cost(own.description) < other.cost(rival.description)
}

// Adds to a plan until it has the target, or nothing more within reach can be described.
fn settled(scene: Scene, request: Request, reach: Reach, take plan: Plan) -> Plan {
  proved require is_sound(plan, scene, request) and reach.prospects.has(request.target)
  claim is_sound(result, scene, request)

  spec has_no_lookalike = choice.by_attributes(scene, request.target).identifies(scene.things)
  claim if has_no_lookalike { result.has(request.target) }

  target = request.target
  floor_of = floors.of(scene, reach.prospects.keys())

  // Those that are waiting have yet to be described without a landmark. The lowest floor is last.
  var drafts: Drafts = Map(), to_revise: List<Int> = [target], waiting = List<Int>()
  for object, floor in floor_of {
    if object == target { continue }
    if least_by_landmark(plan, scene, object) is not none {
      to_revise.push(object)
    } else if floor < unlimited {
      waiting.push(object)
    }
  }

  waiting.sort_by_int(object => -floor_of[object])
  while not plan.has(target) {
    invariant is_sound(plan, scene, request) and are_ready(drafts, plan, scene, request)
    invariant if has_no_lookalike {
      plan.has(target) or drafts.has(target) or to_revise.has(target)
    }

    if to_revise.has(target) { revise(edit drafts, scene, plan, target, request, unlimited) }
    ceilings =
      drafts.get(target).map(draft => reach.ceilings(scene, plan, target, plan.effort(draft)))
    for object in to_revise {
      invariant are_ready(drafts, plan, scene, request)
      invariant if has_no_lookalike { drafts.has(target) }

      if object == target or plan.has(object) { continue }
      floor = min(floor_of[object], least_by_landmark(plan, scene, object) else unlimited)
      if not could_help(drafts, plan, reach, ceilings, object, floor) { continue }
      revise(edit drafts, scene, plan, object, request, reach.prospects[object].budget)
    }

    var least = drafts.map((_, draft) => plan.effort(draft)).min() else unlimited
    while waiting.last() is some(object) and floor_of[object] <= least {
      invariant are_ready(drafts, plan, scene, request)
      invariant if has_no_lookalike { drafts.has(target) }

      _ = waiting.pop()
      if not could_help(drafts, plan, reach, ceilings, object, floor_of[object]) { continue }
      add_first(edit drafts, scene, plan, object, request, reach.prospects[object].budget)
      if drafts.get(object) is some(draft) { least = min(least, plan.effort(draft)) }
    }

    if drafts.is_empty() { return plan }
    next = drafts.keys().filter(object => plan.effort(drafts[object]) == least)
    for object in next {
      invariant is_sound(plan, scene, request) and are_ready(drafts, plan, scene, request)
      invariant if has_no_lookalike { plan.has(target) or drafts.has(target) }

      plan.settle(drafts.swap_remove(object) else panic("each of the easiest has a draft"))
    }

    to_revise = Set.of(next.flat_map(object => reach.prospects[object].dependents)).into_list()
  }

  plan
}

// Returns the effort of the object's easiest landmark that's settled, if it has one.
fn least_by_landmark(plan: Plan, scene: Scene, object: Int) -> Int? {
  efforts = scene.things[object].relations.filter_map((other, _) => plan.entries.get(other)?.effort)
  (try efforts.min()).saturating_add(relation_effort)
}

// Whether a landmark that takes at least `floor` could be settled in time to be used. There are no
// ceilings until the target has a draft.
fn could_help(
  drafts: Drafts,
  plan: Plan,
  reach: Reach,
  ceilings: Map<Int, Int>?,
  object: Int,
  floor: Int,
) -> Bool {
  if ceilings is some(known) and floor >= (known.get(object) else return false) { return false }

  // If the reach is cut short, the next search may find it more dependents.
  reach.is_cut_short or reach.prospects[object].dependents.any(other => {
    if drafts.get(other) is some(draft) { plan.effort(draft) > floor } else { not plan.has(other) }
  })
}

// Describes an object without landmarks. This is the draft that any other has to improve on, even
// one that was made while the object was waiting.
fn add_first(
  edit drafts: Drafts,
  scene: Scene,
  plan: Plan,
  object: Int,
  request: Request,
  budget: Int,
) {
  claim if are_ready(old drafts, plan, scene, request) { are_ready(drafts, plan, scene, request) }
  claim every other, _ in old drafts { drafts.has(other) }

  if plan.has(object) { return }
  chosen = choice.choose(scene, Plan(), object, request, budget) else return
  if drafts.get(object) is some(draft) and plan.cost(draft) < plan.cost(chosen) { return }
  drafts[object] = chosen
}

fn revise(
  edit drafts: Drafts,
  scene: Scene,
  plan: Plan,
  object: Int,
  request: Request,
  budget: Int,
) {
  claim if are_ready(old drafts, plan, scene, request) { are_ready(drafts, plan, scene, request) }
  claim every other, _ in old drafts { drafts.has(other) }
  claim if not plan.has(object) and choice.by_attributes(scene, object).identifies(scene.things) {
    drafts.has(object)
  }

  if plan.has(object) { return }
  chosen = choice.choose(scene, plan, object, request, budget) else return
  if drafts.get(object) is some(draft) and plan.cost(draft) <= plan.cost(chosen) { return }
  drafts[object] = chosen
}

pub spec fn is_sound(plan: Plan, scene: Scene, request: Request) -> Bool {
  every _, entry in plan.entries {
    entry.description.is_just_enough(scene)
      and choice.suits(entry.description, scene, request)
      and choice.follows_preference(entry.description, scene)
  }
}

spec fn are_ready(drafts: Drafts, plan: Plan, scene: Scene, request: Request) -> Bool {
  every object, draft in drafts {
    draft.object == object
      and draft.is_just_enough(scene)
      and choice.suits(draft, scene, request)
      and choice.follows_preference(draft, scene)
      and not plan.has(object)
      and plan.has_landmarks_of(draft.details)
  }
}
