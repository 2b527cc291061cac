// Laws that span several descriptions. This file is only here for its proofs.

import ./plan { Plan }

pub spec fn is_described_by(plan: Plan, object: Int, landmark: Int) -> Bool {
  entry = plan.entries.get(object) else return false
  any detail in entry.description.details { detail is :landmark(_, used) and used == landmark }
}

// Going from an object to one of its landmarks, and on from there, never leads back to the object.
pub proof fn landmarks_never_lead_back(plan: Plan, chain: [Int]) {
  require chain.size >= 2
  require every at in 1..chain.size { is_described_by(plan, chain[at - 1], chain[at]) }
  claim chain[chain.size - 1] != chain[0]

  chain_ends_earlier(plan, chain, chain.size - 1)
}

proof fn chain_ends_earlier(plan: Plan, chain: [Int], end: Int) {
  require 1 <= end < chain.size
  require every at in 1..chain.size { is_described_by(plan, chain[at - 1], chain[at]) }
  claim plan.entries.get(chain[0]) is some(first)
    and plan.entries.get(chain[end]) is some(last)
    and last.order < first.order

  if end > 1 { chain_ends_earlier(plan, chain, end - 1) }
}
