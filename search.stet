// Finds descriptions for an object and the landmarks that it needs.
//
// Descriptions are settled from the easiest to the hardest, as in Dijkstra's shortest paths, and
// each may use only landmarks that are already settled. The search ends when the target is settled,
// so no landmark can use it. Trying each chain of landmarks in turn would take exponential time.

import ./choice { Request }
import ./description { Description }
import ./plan { Plan }
import ./scene { Scene }

// The easiest description so far of each object that isn't settled yet.
type Drafts = Map<Int, Description>

// Returns none if nothing singles out the target.
pub fn plan_for(scene: Scene, request: Request) -> Plan? {
  claim if result is some(found) {
    found.has(request.target) and is_sound(found, scene, request)
  }

  spec has_no_lookalike = choice.by_attributes(scene, request.target).identifies(scene.things)
  claim if has_no_lookalike { result is not none }

  target = request.target
  dependents = possible_dependents(scene, target)
  var plan = Plan(), drafts: Drafts = Map(), to_revise = dependents.keys()
  while not plan.has(target) {
    invariant is_sound(plan, scene, request) and are_ready(drafts, plan, scene, request)
    invariant if has_no_lookalike {
      plan.has(target) or drafts.has(target) or to_revise.has(target)
    }

    for at, object in to_revise {
      invariant are_ready(drafts, plan, scene, request)
      invariant if has_no_lookalike { drafts.has(target) or to_revise[at..].has(target) }

      revise(edit drafts, scene, plan, object, request)
    }

    if drafts.is_empty() { return none }
    settled = easiest(drafts, plan)
    for object in settled {
      invariant is_sound(plan, scene, request) and are_ready(drafts, plan, scene, request)
      invariant if has_no_lookalike { plan.has(target) or drafts.has(target) }

      plan.settle(drafts.swap_remove(object) else panic("each of the easiest has a draft"))
    }

    to_revise = Set.of(settled.flat_map(object => dependents[object])).into_list()
  }

  plan
}

// Returns the objects that the target's phrase could name, each with those that could use it as a
// landmark.
fn possible_dependents(scene: Scene, target: Int) -> Map<Int, List<Int>> {
  claim result.has(target)

  var dependents = Map<Int, List<Int>>(), to_visit: List<Int> = [target]
  dependents[target] = []
  while to_visit.pop() is some(object) {
    if choice.by_attributes(scene, object).singles_out(scene.things) { continue }
    for landmark, _ in scene.things[object].relations {
      if not dependents.has(landmark) { to_visit.push(landmark) }
      dependents.get_or_insert(landmark, []).push(object)
    }
  }

  dependents
}

fn revise(edit drafts: Drafts, scene: Scene, plan: Plan, object: Int, request: Request) {
  claim if are_ready(old drafts, plan, scene, request) { are_ready(drafts, plan, scene, request) }
  claim every other, _ in old drafts { drafts.has(other) }
  claim if not plan.has(object) and choice.by_attributes(scene, object).identifies(scene.things) {
    drafts.has(object)
  }

  if plan.has(object) { return }
  chosen = choice.choose(scene, plan, object, request) else return
  if drafts.get(object) is some(draft) and plan.cost(draft) <= plan.cost(chosen) { return }
  drafts[object] = chosen
}

// Returns the objects whose drafts take the least effort.
fn easiest(drafts: Drafts, plan: Plan) -> List<Int> {
  least = drafts.map((_, draft) => plan.effort(draft)).min()
  drafts.keys().filter(object => plan.effort(drafts[object]) == least)
}

pub spec fn is_sound(plan: Plan, scene: Scene, request: Request) -> Bool {
  every _, entry in plan.entries {
    entry.description.is_just_enough(scene)
      and choice.suits(entry.description, scene, request)
      and choice.follows_preference(entry.description, scene)
  }
}

spec fn are_ready(drafts: Drafts, plan: Plan, scene: Scene, request: Request) -> Bool {
  every object, draft in drafts {
    draft.object == object
      and draft.is_just_enough(scene)
      and choice.suits(draft, scene, request)
      and choice.follows_preference(draft, scene)
      and not plan.has(object)
      and plan.has_landmarks_of(draft.details)
  }
}
