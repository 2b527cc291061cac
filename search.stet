// Finds descriptions for an object and the landmarks that it needs.
//
// Descriptions are settled from the easiest to the hardest, as in Dijkstra's shortest paths, and
// each may use only landmarks that are already settled. The search ends when the target is settled,
// so no landmark can use it. Trying each chain of landmarks in turn would take exponential time.

import ./choice { Request }
import ./description { Description }
import ./plan { Plan }
import ./reach { Reach }
import ./scene { Scene }

// The easiest description so far of each object that isn't settled yet.
type Drafts = Map<Int, Description>

// Returns none if nothing singles out the target.
pub fn plan_for(scene: Scene, request: Request) -> Plan? {
  claim if result is some(found) {
    found.has(request.target) and is_sound(found, scene, request)
  }

  claim if choice.by_attributes(scene, request.target).identifies(scene.things) {
    result is not none
  }

  // If each seat is "next to" others, any of them could be a landmark, and placing them all is
  // slow. So among rows the search starts near the target, and what it finds limits its reach.
  target = request.target
  var known = Plan(), depth = if scene.has_lines() { 0 } else { scene.things.size }
  loop {
    // What's known may be returned, or added to by the next search.
    invariant is_sound(known, scene, request)

    reach = Reach(scene, target, depth, known)

    // Landmarks are kept until the target has a phrase, so that a budget can't cost it that phrase.
    is_fresh = known.has(target) or known.entries.is_empty()
    plan = settled(scene, request, reach, if is_fresh { Plan() } else { known })
    if not is_better(known, plan, target) { known = plan }
    if not reach.is_cut_short {
      if not known.has(target) { return none }
      if is_fresh { return known }
    }

    depth = 4 * depth + 1
  }
}

fn is_better(plan: Plan, other: Plan, target: Int) -> Bool {
  own = plan.entries.get(target) else return false
  rival = other.entries.get(target) else return true
  plan.cost(own.description) < other.cost(rival.description)
}

// Adds to a plan until it has the target, or nothing more within reach can be described.
fn settled(scene: Scene, request: Request, reach: Reach, take plan: Plan) -> Plan {
  proved require is_sound(plan, scene, request) and reach.prospects.has(request.target)
  claim is_sound(result, scene, request)

  spec has_no_lookalike = choice.by_attributes(scene, request.target).identifies(scene.things)
  claim if has_no_lookalike { result.has(request.target) }

  target = request.target
  var drafts: Drafts = Map(), to_revise = reach.prospects.keys()
  while not plan.has(target) {
    invariant is_sound(plan, scene, request) and are_ready(drafts, plan, scene, request)
    invariant if has_no_lookalike {
      plan.has(target) or drafts.has(target) or to_revise.has(target)
    }

    for at, object in to_revise {
      invariant are_ready(drafts, plan, scene, request)
      invariant if has_no_lookalike { drafts.has(target) or to_revise[at..].has(target) }

      revise(edit drafts, scene, plan, object, request, reach.prospects[object].budget)
    }

    if drafts.is_empty() { return plan }
    next = easiest(drafts, plan)
    for object in next {
      invariant is_sound(plan, scene, request) and are_ready(drafts, plan, scene, request)
      invariant if has_no_lookalike { plan.has(target) or drafts.has(target) }

      plan.settle(drafts.swap_remove(object) else panic("each of the easiest has a draft"))
    }

    to_revise = Set.of(next.flat_map(object => reach.prospects[object].dependents)).into_list()
  }

  plan
}

fn revise(
  edit drafts: Drafts,
  scene: Scene,
  plan: Plan,
  object: Int,
  request: Request,
  budget: Int,
) {
  claim if are_ready(old drafts, plan, scene, request) { are_ready(drafts, plan, scene, request) }
  claim every other, _ in old drafts { drafts.has(other) }
  claim if not plan.has(object) and choice.by_attributes(scene, object).identifies(scene.things) {
    drafts.has(object)
  }

  if plan.has(object) { return }
  chosen = choice.choose(scene, plan, object, request, budget) else return
  if drafts.get(object) is some(draft) and plan.cost(draft) <= plan.cost(chosen) { return }
  drafts[object] = chosen
}

// Returns the objects whose drafts take the least effort.
fn easiest(drafts: Drafts, plan: Plan) -> List<Int> {
  least = drafts.map((_, draft) => plan.effort(draft)).min()
  drafts.keys().filter(object => plan.effort(drafts[object]) == least)
}

pub spec fn is_sound(plan: Plan, scene: Scene, request: Request) -> Bool {
  every _, entry in plan.entries {
    entry.description.is_just_enough(scene)
      and choice.suits(entry.description, scene, request)
      and choice.follows_preference(entry.description, scene)
  }
}

spec fn are_ready(drafts: Drafts, plan: Plan, scene: Scene, request: Request) -> Bool {
  every object, draft in drafts {
    draft.object == object
      and draft.is_just_enough(scene)
      and choice.suits(draft, scene, request)
      and choice.follows_preference(draft, scene)
      and not plan.has(object)
      and plan.has_landmarks_of(draft.details)
  }
}
