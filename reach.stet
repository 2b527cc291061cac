// Finds the objects that are worth describing, as possible landmarks for a target.
//
// Two things bound a landmark's effort, because they're known at different times.
// - Its budget comes from the plan of an earlier pass, and is fixed before this one starts. It says
//   how far relations are followed, and which of the landmark's rows and corners are tried.
// - Its ceiling comes from the target's best description in this pass, and falls as that improves.
//   It says whether the landmark is described at all.
// A first pass has no budgets, so only ceilings can spare it from describing every landmark.

import ./description { by_attributes }
import ./plan { Plan, relation_effort, unlimited }
import ./scene { Scene }

pub data Reach {
  prospects: Map<Int, Prospect>,
  is_cut_short: Bool,  // Whether it would have gone on, but for the limit on its depth.
}

pub data Prospect {
  budget: Int,                 // With more effort than this, it can't match the earlier plan.
  dependents: List<Int> = [],  // These could use the object as a landmark.
}

// What each possible landmark has to take less effort than. One that's left out is of no use.
pub type Ceilings = Map<Int, Int>

// Follows up to `max_depth` relations from the target. A landmark is left out if it couldn't do as
// well as the descriptions that are already known.
pub fn Reach.new(scene: Scene, target: Int, max_depth: Int, known: Plan) -> Reach {
  claim result.prospects.has(target)

  var prospects = Map<Int, Prospect>(), is_cut_short = false, to_visit = Deque<(Int, Int)>()
  prospects[target] = Prospect { budget: unlimited }
  to_visit.push_back((target, 0))
  while to_visit.pop_front() is some((object, depth)) {
    own = min(prospects[object].budget, known.entries.get(object)?.effort else unlimited)
    budget = if own == unlimited { unlimited } else { own - relation_effort }
    if budget < 0 or by_attributes(scene, object).singles_out(scene.things) { continue }
    for landmark, _ in scene.things[object].relations {
      if depth >= max_depth {
        is_cut_short = true
        break
      }

      edit prospect = prospects.get_or_insert(landmark, Prospect { budget: -1 })
      prospect.dependents.push(object)
      if budget <= prospect.budget { continue }
      prospect.budget = budget
      to_visit.push_back((landmark, depth + 1))
    }
  }

  Reach { prospects, is_cut_short }
}

// Returns the ceilings that follow from the effort of the target's best description. The way to a
// landmark can't lead through a settled object.
pub fn Reach.ceilings(self, scene: Scene, plan: Plan, target: Int, effort: Int) -> Ceilings {
  var ceilings = Map<Int, Int>(), to_visit = Deque<(Int, Int)>()

  // Unlike a budget, a ceiling gives the target's own landmarks all of its effort. One that takes
  // too much may be tried and then trimmed away, and so lead to an easier phrase.
  to_visit.push_back((target, effort))
  while to_visit.pop_front() is some((object, ceiling)) and ceiling > 0 {
    for landmark, _ in scene.things[object].relations {
      if ceilings.has(landmark) or plan.has(landmark) or not @prospects.has(landmark) { continue }
      ceilings[landmark] = ceiling
      to_visit.push_back((landmark, ceiling - relation_effort))
    }
  }

  ceilings
}
