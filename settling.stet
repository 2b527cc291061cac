// Makes one pass of the search, which settles descriptions until it has the target's.
//
// Descriptions are settled from the easiest to the hardest, as in Dijkstra's shortest paths, and
// each may use only landmarks that are already settled. The pass ends when the target is settled,
// so no landmark can use it. Trying each chain of landmarks in turn would take exponential time.
//
// Most possible landmarks are never settled before the target. So an object isn't described until
// the pass has reached its floor, or one of its own landmarks has been settled.

import ./choice
import ./description { Description, by_attributes }
import ./floors
import ./plan { Plan, relation_effort, unlimited }
import ./reach { Ceilings, Reach }
import ./request { Request }
import ./rules { follows_preference, suits }
import ./scene { Scene }

// What stays the same throughout a pass.
data Pass { scene: read Scene, request: read Request, reach: read Reach, floors: Map<Int, Int> }

// The easiest description so far of each object that isn't settled yet.
type Candidates = Map<Int, Description>

// Which of two descriptions stays if they cost the same.
type Tie = keep_old | take_new

// Adds to a plan until it has the target, or nothing more within reach can be described.
pub fn settled(scene: Scene, request: Request, reach: Reach, take plan: Plan) -> Plan {
  proved require rules.is_sound(plan, scene, request) and reach.prospects.has(request.target)
  claim rules.is_sound(result, scene, request)

  spec has_no_lookalike = by_attributes(scene, request.target).identifies(scene.things)
  claim if has_no_lookalike { result.has(request.target) }

  target = request.target
  pass = Pass { scene, request, reach, floors: floors.of(scene, reach.prospects.keys()) }
  var (to_revise, waiting) = pass.first_work(plan)
  var candidates: Candidates = Map()
  while not plan.has(target) {
    invariant rules.is_sound(plan, scene, request) and pass.are_ready(candidates, plan)
    invariant if has_no_lookalike {
      plan.has(target) or candidates.has(target) or to_revise.has(target)
    }

    // The target goes first, since its effort shows which landmarks could still be of use.
    if to_revise.has(target) { pass.revise(edit candidates, plan, target) }
    ceilings =
      candidates.get(target).map(own => reach.ceilings(scene, plan, target, plan.effort(own)))
    pass.revise_landmarks(edit candidates, plan, ceilings, to_revise)
    least_effort = pass.admit_waiting(edit candidates, plan, ceilings, edit waiting)
    if candidates.is_empty() { return plan }

    easiest = pass.settle_easiest(edit candidates, edit plan, least_effort)
    to_revise = Set.of(easiest.flat_map(object => reach.prospects[object].dependents)).into_list()
  }

  plan
}

// Returns the objects to describe at once, which are the target and those that have a settled
// landmark. It also returns those that wait for their floor, with the lowest floor last.
fn Pass.first_work(self, plan: Plan) -> (List<Int>, List<Int>) {
  claim result.0.has(@request.target)

  var to_revise: List<Int> = [@request.target], waiting = List<Int>()
  for object, floor in @floors {
    if object == @request.target { continue }
    if least_by_landmark(plan, @scene, object) is not none {
      to_revise.push(object)
    } else if floor < unlimited {
      waiting.push(object)
    }
  }

  waiting.sort_by_int(object => -@floors[object])
  (to_revise, waiting)
}

// Revises each of these objects that could help as a landmark.
fn Pass.revise_landmarks(
  self,
  edit candidates: Candidates,
  plan: Plan,
  ceilings: Ceilings?,
  objects: [Int],
) {
  claim @is_sound_update(candidates, old candidates, plan)

  for object in objects {
    invariant @is_sound_update(candidates, old candidates, plan)

    if object == @request.target or plan.has(object) { continue }
    floor = min(@floors[object], least_by_landmark(plan, @scene, object) else unlimited)
    if @could_help(candidates, plan, ceilings, object, floor) {
      @revise(edit candidates, plan, object)
    }
  }
}

// Describes the waiting objects whose floor has been reached, and returns the least effort that any
// candidate then takes.
fn Pass.admit_waiting(
  self,
  edit candidates: Candidates,
  plan: Plan,
  ceilings: Ceilings?,
  edit waiting: List<Int>,
) -> Int {
  claim @is_sound_update(candidates, old candidates, plan)

  var least = candidates.map((_, each) => plan.effort(each)).min() else unlimited
  while waiting.last() is some(object) and @floors[object] <= least {
    invariant @is_sound_update(candidates, old candidates, plan)

    _ = waiting.pop()
    if not @could_help(candidates, plan, ceilings, object, @floors[object]) { continue }
    @describe_alone(edit candidates, plan, object)
    if candidates.get(object) is some(own) { least = min(least, plan.effort(own)) }
  }

  least
}

// Moves the candidates that take the least effort into the plan, and returns their objects.
fn Pass.settle_easiest(
  self,
  edit candidates: Candidates,
  edit plan: Plan,
  least_effort: Int,
) -> List<Int> {
  proved require rules.is_sound(plan, @scene, @request) and @are_ready(candidates, plan)
  claim rules.is_sound(plan, @scene, @request) and @are_ready(candidates, plan)

  spec had_target = (old candidates).has(@request.target)
  claim if had_target { plan.has(@request.target) or candidates.has(@request.target) }

  easiest = candidates.keys().filter(object => plan.effort(candidates[object]) == least_effort)
  for object in easiest {
    invariant rules.is_sound(plan, @scene, @request) and @are_ready(candidates, plan)
    invariant if had_target { plan.has(@request.target) or candidates.has(@request.target) }

    plan.settle(candidates.swap_remove(object) else panic("each of the easiest is a candidate"))
  }

  easiest
}

// Whether a landmark that takes at least `floor` could be settled in time to be used. There are no
// ceilings until the target has a candidate.
fn Pass.could_help(
  self,
  candidates: Candidates,
  plan: Plan,
  ceilings: Ceilings?,
  object: Int,
  floor: Int,
) -> Bool {
  if ceilings is some(known) and floor >= (known.get(object) else return false) { return false }

  // If the reach is cut short, the next pass may find it more dependents.
  @reach.is_cut_short or @reach.prospects[object].dependents.any(other => {
    if candidates.get(other) is some(own) { plan.effort(own) > floor } else { not plan.has(other) }
  })
}

// Returns the effort of the object's easiest landmark that's settled, if it has one.
fn least_by_landmark(plan: Plan, scene: Scene, object: Int) -> Int? {
  efforts = scene.things[object].relations.filter_map((other, _) => plan.entries.get(other)?.effort)
  (try efforts.min()).saturating_add(relation_effort)
}

// Describes an object again, with the landmarks that are settled by now.
fn Pass.revise(self, edit candidates: Candidates, plan: Plan, object: Int) {
  claim @is_sound_update(candidates, old candidates, plan)
  claim if not plan.has(object) and by_attributes(@scene, object).identifies(@scene.things) {
    candidates.has(object)
  }

  if plan.has(object) { return }
  offer(edit candidates, plan, @choose(plan, object) else return, :keep_old)
}

// Describes an object without landmarks. That would have been its first candidate if it hadn't had
// to wait, so it wins a tie with any that was made in the meantime.
fn Pass.describe_alone(self, edit candidates: Candidates, plan: Plan, object: Int) {
  claim @is_sound_update(candidates, old candidates, plan)

  if plan.has(object) { return }
  offer(edit candidates, plan, @choose(Plan(), object) else return, :take_new)
}

fn Pass.choose(self, landmarks: Plan, object: Int) -> Description? {
  choice.choose(@scene, landmarks, object, @request, @reach.prospects[object].budget)
}

// Makes a description its object's candidate, unless there's a better one.
fn offer(edit candidates: Candidates, plan: Plan, take offered: Description, tie: Tie) {
  if candidates.get(offered.object) is some(held) {
    (held_cost, offered_cost) = (plan.cost(held), plan.cost(offered))
    if held_cost < offered_cost or (held_cost == offered_cost and tie == :keep_old) { return }
  }

  object = offered.object
  candidates[object] = offered
}

// Whether no object has lost its candidate, and all are ready if they were before.
spec fn Pass.is_sound_update(self, after: Candidates, before: Candidates, plan: Plan) -> Bool {
  (every object, _ in before { after.has(object) })
    and if @are_ready(before, plan) { @are_ready(after, plan) }
}

// Whether each candidate keeps the rules, and could be settled now.
spec fn Pass.are_ready(self, candidates: Candidates, plan: Plan) -> Bool {
  every object, candidate in candidates {
    candidate.object == object
      and candidate.is_just_enough(@scene)
      and suits(candidate, @scene, @request)
      and follows_preference(candidate, @scene)
      and not plan.has(object)
      and plan.has_landmarks_of(candidate.details)
  }
}
