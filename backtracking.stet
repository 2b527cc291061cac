// The last search, for an object whose drafts were all misheard.
//
// The first search blames the first part that's misheard, and never uses it again. But "in a
// bottle" may be misheard only straight after "ship", and which part is first depends on the order
// of the caller's relations. So this tries a draft's landmarks in other orders, and then searches
// without each part that could be to blame, in turn.

import ./clash { Slot }
import ./description { Description, Part }
import ./english
import ./plan { Plan }
import ./request { Request }
import ./rules
import ./scene { Scene }
import ./search { TooManyLandmarks }
import ./strategy { Strategy }

// There can be exponentially many phrases to try, as where any five of fifty landmarks would do
// but for their words. Without this, a caller could wait almost forever to hear `Ambiguous`.
const max_tries = 1000

// Stands for the phrases that have none of the avoided parts, and all of the kept ones.
data Branch { strategy: Strategy, avoided: List<Part> = [], kept: List<Part> = [] }

// The branches that are still to be searched, and every strategy that has had one.
type Agenda { branches: Deque<Branch> = Deque(), strategies: Set<Strategy> = Set() }

// Returns a draft whose phrase isn't misheard, or none if there's none to be found. It fails at the
// first draft that has too many landmarks to read back.
pub fn last_search(scene: Scene, target: Int, mentioned: Set<Text>, max_landmarks: Size) -> Plan?
    fails TooManyLandmarks {
  claim if succeeds and result is some(plan) {
    plan.has(target) and rules.is_sound(plan, scene, Request { target, mentioned })
  }

  if not has_choice_of_relations(scene, target) { return none }
  var agenda = Agenda {}, tries_left = max_tries
  agenda.start(Strategy {})
  while tries_left > 0 and agenda.branches.pop_front() is some(branch) {
    tries_left -= 1
    request = Request {
      target,
      mentioned: copy mentioned,
      avoided: branch.avoided,
      strategy: branch.strategy,
      ignores_listed_order: true,
    }

    draft = search.draft_for(scene, request, max_landmarks) else continue
    var suspects = List<Part>()
    reordered = in_clear_order(scene, draft, request, [], edit suspects, edit tries_left)
    if reordered is not none { return reordered }
    said = english.phrase(scene, draft, target).filter_map(piece => piece.part)
    for strategy in branch.strategy.alternatives(said, suspects) { agenda.start(strategy) }
    agenda.split(branch, suspects)
  }

  none
}

// Whether the target, or any object that its relations lead to, has several relations.
fn has_choice_of_relations(scene: Scene, target: Int) -> Bool {
  var object = target, seen = Set<Int>()
  while seen.add(object) {
    relations = scene.things[object].relations
    if relations.values().sum(words => words.size) > 1 { return true }
    object = relations.keys().first() else break
  }

  false
}

// Splits a branch by which of the suspects is the first that a phrase does without. The first is
// the likeliest, so it's followed up before any other.
fn Agenda.split(edit self, branch: Branch, suspects: [Part]) {
  untried = suspects.filter(part => not branch.kept.has(part))
  for at, part in untried {
    narrower = Branch {
      strategy: branch.strategy,
      avoided: branch.avoided + [part],
      kept: branch.kept + untried[..at],
    }

    if at == 0 { @branches.push_front(narrower) } else { @branches.push_back(narrower) }
  }
}

fn Agenda.start(edit self, strategy: Strategy) {
  if @strategies.add(strategy) { @branches.push_back(Branch { strategy }) }
}

// Returns the plan with its locations in an order that isn't misheard, without changing the fixed
// slots. If there's no such order, it adds the parts that could be to blame to `suspects`.
fn in_clear_order(
  scene: Scene,
  plan: Plan,
  request: Request,
  take fixed: List<Slot>,
  edit suspects: List<Part>,
  edit tries_left: Int,
) -> Plan? {
  proved require plan.has(request.target) and rules.is_sound(plan, scene, request)
  claim if result is some(found) {
    found.has(request.target) and rules.is_sound(found, scene, request)
  }

  pieces = english.phrase(scene, plan, request.target)
  first = clash.first_in(scene, pieces, request.target) else return plan
  for part in first.suspects(scene, plan) { suspects.push_unique(part) }
  for slot in first.slots() {
    if fixed.has(slot) { continue }
    fixed.push(slot)
    for description in with_another_in(plan, slot) {
      if tries_left == 0 { return none }
      tries_left -= 1
      trial = rearranged(scene, copy plan, description, request)

      // allow(may-not-terminate): each call uses up a try.
      found = in_clear_order(scene, trial, request, copy fixed, edit suspects, edit tries_left)
      if found is not none { return found }
    }
  }

  none
}

// Returns a slot's description, with each later location that could be said in that slot instead.
fn with_another_in(plan: Plan, slot: Slot) -> List<Description> {
  claim every other in result { is_rearrangement(other, plan) }

  description = plan.entries[slot.object].description
  said = english.locations_as_said(plan, description)
  rest = description.details.filter(detail => not detail.is_location())
  var others = List<Description>()
  for later in slot.at + 1..said.size {
    invariant every other in others { is_rearrangement(other, plan) }

    var locations = said
    locations.swap(slot.at, later)
    other = Description { ..description, details: rest + locations }
    if english.locations_as_said(plan, other) == locations { others.push(other) }
  }

  others
}

spec fn is_rearrangement(description: Description, plan: Plan) -> Bool {
  plan.entries.get(description.object) is some(entry)
    and description.kind == entry.description.kind
    and description.is_within(entry.description)
}

// A new order changes no meaning, so nothing is trimmed. But it's checked as any description is.
fn rearranged(scene: Scene, take plan: Plan, description: Description, request: Request) -> Plan {
  proved require is_rearrangement(description, plan) and rules.is_sound(plan, scene, request)
  claim rules.is_sound(result, scene, request)
  claim if plan.has(request.target) { result.has(request.target) }

  if not description.singles_out(scene.things) { panic("it has the same details as before") }
  plan.rearrange(description.trimmed(scene, is_careful: true))
  plan
}
