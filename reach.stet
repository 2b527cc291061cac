// Finds the objects that are worth describing, as possible landmarks for a target.

import ./choice
import ./plan { Plan, relation_effort, unlimited }
import ./scene { Scene }

pub data Reach {
  prospects: Map<Int, Prospect>,
  is_cut_short: Bool,  // Whether it would have gone on, but for the limit on its depth.
}

pub data Prospect {
  budget: Int,                 // A description that takes more effort than this is of no use.
  dependents: List<Int> = [],  // These could use the object as a landmark.
}

// What each possible landmark has to take less effort than. One that's left out is of no use.
pub type Ceilings = Map<Int, Int>

// Follows up to `max_depth` relations from the target. A landmark is left out if it couldn't do as
// well as the descriptions that are already known.
pub fn Reach.new(scene: Scene, target: Int, max_depth: Int, known: Plan) -> Reach {
  claim result.prospects.has(target)

  var prospects = Map<Int, Prospect>(), is_cut_short = false, to_visit = Deque<(Int, Int)>()
  prospects[target] = Prospect { budget: unlimited }
  to_visit.push_back((target, 0))
  while to_visit.pop_front() is some((object, depth)) {
    own = min(prospects[object].budget, known.entries.get(object)?.effort else unlimited)
    budget = if own == unlimited { unlimited } else { own - relation_effort }
    if budget < 0 or choice.by_attributes(scene, object).singles_out(scene.things) { continue }
    for landmark, _ in scene.things[object].relations {
      if depth >= max_depth {
        is_cut_short = true
        break
      }

      edit prospect = prospects.get_or_insert(landmark, Prospect { budget: -1 })
      prospect.dependents.push(object)
      if budget <= prospect.budget { continue }
      prospect.budget = budget
      to_visit.push_back((landmark, depth + 1))
    }
  }

  Reach { prospects, is_cut_short }
}

// Given the effort of the target's draft, this returns what each possible landmark has to take less
// than. One that's left out is of no use. The way to one can't lead through a settled object.
pub fn Reach.ceilings(self, scene: Scene, plan: Plan, target: Int, effort: Int) -> Ceilings {
  var ceilings = Map<Int, Int>(), to_visit = Deque<(Int, Int)>()

  // The target's own landmarks get all of its effort. One that takes too much may be tried and then
  // trimmed away, and so lead to an easier phrase.
  to_visit.push_back((target, effort))
  while to_visit.pop_front() is some((object, ceiling)) and ceiling > 0 {
    for landmark, _ in scene.things[object].relations {
      if ceilings.has(landmark) or plan.has(landmark) or not @prospects.has(landmark) { continue }
      ceilings[landmark] = ceiling
      to_visit.push_back((landmark, ceiling - relation_effort))
    }
  }

  ceilings
}
