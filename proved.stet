// Laws that follow from the claims about a plan. This file is only here for its proofs.

import ./choice { Request }
import ./description { Description }
import ./plan { Plan }
import ./pruning
import ./scene { Scene }

pub spec fn is_described_by(plan: Plan, object: Int, landmark: Int) -> Bool {
  entry = plan.entries.get(object) else return false
  any detail in entry.description.details { detail is :landmark(_, used) and used == landmark }
}

// Going from an object to one of its landmarks, and on from there, never leads back to the object.
pub proof fn landmarks_never_lead_back(plan: Plan, chain: [Int]) {
  require chain.size >= 2
  require every at in 1..chain.size { is_described_by(plan, chain[at - 1], chain[at]) }
  claim chain[chain.size - 1] != chain[0]

  chain_ends_earlier(plan, chain, chain.size - 1)
}

proof fn chain_ends_earlier(plan: Plan, chain: [Int], end: Int) {
  require 1 <= end < chain.size
  require every at in 1..chain.size { is_described_by(plan, chain[at - 1], chain[at]) }
  claim plan.entries.get(chain[0]) is some(first)
    and plan.entries.get(chain[end]) is some(last)
    and last.order < first.order

  if end > 1 { chain_ends_earlier(plan, chain, end - 1) }
}

// "The other box" wasn't mentioned recently, but every other box was, and there is another box.
// With more words, as in "the other red box", the same holds of the objects that those words fit.
pub proof fn other_is_the_only_one_not_mentioned(
  plan: Plan,
  scene: Scene,
  request: Request,
  object: Int,
  at: Int,
) {
  require pruning.keeps_rules(plan, scene, request) and plan.has(object)

  spec said = plan.entries[object].description

  require said.details.get(at) is some(:other_than(_))

  spec rest = said.without(at)
  claim object == request.target and not request.mentioned.has(scene.things[object].id)
  claim every rival, thing in scene.things {
    if rival != object and rest.fits(thing) { request.mentioned.has(thing.id) }
  }

  claim any rival, thing in scene.things { rival != object and rest.fits(thing) }
}
