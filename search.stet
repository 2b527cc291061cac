// Finds a draft: a plan for an object and the landmarks that it needs, before it's been read back.

import ./description { by_attributes }
import ./plan { Plan }
import ./reach { Reach }
import ./request { Request }
import ./rules
import ./scene { Scene }
import ./settling

// A draft names too many landmarks to be put into words.
pub data TooManyLandmarks {}

// Returns a plan that's short enough to read back, or none if nothing singles out the target.
pub fn draft_for(scene: Scene, request: Request, max_landmarks: Size) -> Plan?
    fails TooManyLandmarks {
  claim if succeeds and result is some(draft) {
    draft.has(request.target) and rules.is_sound(draft, scene, request)
  }

  claim if by_attributes(scene, request.target).identifies(scene.things) {
    succeeds and result is not none
  }

  draft = try plan_for(scene, request)
  if draft.landmarks_named(request.target, max_landmarks) is none { fail TooManyLandmarks {} }
  draft
}

// Makes passes that reach further and further from the target, and returns the best plan.
//
// If each seat is "next to" others, any of them could be a landmark, and placing them all is slow.
// So among rows the first pass stays near the target, and what it finds limits the next one's
// reach. Any other scene takes a single pass.
fn plan_for(scene: Scene, request: Request) -> Plan? {
  claim if result is some(found) {
    found.has(request.target) and rules.is_sound(found, scene, request)
  }

  claim if by_attributes(scene, request.target).identifies(scene.things) { result is not none }

  target = request.target
  var known = Plan(), depth = if scene.has_lines() { 0 } else { scene.things.size }
  loop {
    // What's known may be returned, or added to by the next pass.
    invariant rules.is_sound(known, scene, request)

    // Until the target has a phrase, a pass keeps the landmarks that are known. It might not find
    // them again within its budgets, and that could cost the target its only phrase.
    keeps_landmarks = not known.has(target) and not known.entries.is_empty()
    reach = Reach(scene, target, depth, known)
    plan = settling.settled(scene, request, reach, if keeps_landmarks { known } else { Plan() })
    if not is_better(known, plan, target) { known = plan }
    if not reach.is_cut_short {
      if not known.has(target) { return none }

      // Landmarks that were kept come from a shorter reach, so one more pass may improve on them.
      if not keeps_landmarks { return known }
    }

    depth = deeper(depth)
  }
}

// A pass repeats the work of those before it, so the depth is multiplied to keep them few. It goes
// 0, 1, 5, 21 and so on. Another factor would do, but could change which phrase is found.
fn deeper(depth: Int) -> Int { 4 * depth + 1 }

fn is_better(plan: Plan, other: Plan, target: Int) -> Bool {
  own = plan.entries.get(target) else return false
  rival = other.entries.get(target) else return true
  plan.cost(own.description) < other.cost(rival.description)
}
