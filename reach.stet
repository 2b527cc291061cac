// Finds the objects that are worth describing, as possible landmarks for a target.

import ./choice
import ./plan { Plan, relation_effort, unlimited }
import ./scene { Scene }

pub data Reach {
  prospects: Map<Int, Prospect>,
  is_cut_short: Bool,  // Whether it would have gone on, but for the limit on its depth.
}

pub data Prospect {
  budget: Int,                 // A description that takes more effort than this is of no use.
  depth: Int,                  // The fewest relations that lead to it from the target.
  dependents: List<Int> = [],  // These could use the object as a landmark.
}

// Follows up to `max_depth` relations from the target. A landmark is left out if it couldn't do as
// well as the descriptions that are already known.
pub fn Reach.new(scene: Scene, target: Int, max_depth: Int, known: Plan) -> Reach {
  claim result.prospects.has(target)

  var prospects = Map<Int, Prospect>(), is_cut_short = false, to_visit = Deque<(Int, Int)>()
  prospects[target] = Prospect { budget: unlimited, depth: 0 }
  to_visit.push_back((target, 0))
  while to_visit.pop_front() is some((object, depth)) {
    own = min(prospects[object].budget, known.entries.get(object)?.effort else unlimited)
    budget = if own == unlimited { unlimited } else { own - relation_effort }
    if budget < 0 or choice.by_attributes(scene, object).singles_out(scene.things) { continue }
    for landmark, _ in scene.things[object].relations {
      if depth >= max_depth {
        is_cut_short = true
        break
      }

      edit prospect = prospects.get_or_insert(landmark, Prospect { budget: -1, depth: depth + 1 })
      prospect.dependents.push(object)
      if budget <= prospect.budget { continue }
      prospect.budget = budget
      to_visit.push_back((landmark, depth + 1))
    }
  }

  Reach { prospects, is_cut_short }
}
