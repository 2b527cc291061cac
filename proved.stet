// Laws that follow from the claims about plans, lines and middles. This file is only here for its
// proofs.

import ./description { Description, Detail, Line, Rank }
import ./direction { Direction, gap_widens }
import ./lines { Band }
import ./middles { Middle }
import ./plan { Plan }
import ./pruning
import ./request { Request }
import ./scene { Scene }
import ./thing { Thing }

pub spec fn is_described_by(plan: Plan, object: Int, landmark: Int) -> Bool {
  entry = plan.entries.get(object) else return false
  any detail in entry.description.details { detail is :landmark(_, used) and used == landmark }
}

// Going from an object to one of its landmarks, and on from there, never leads back to the object.
pub proof fn landmarks_never_lead_back(plan: Plan, chain: [Int]) {
  require chain.size >= 2
  require every at in 1..chain.size { is_described_by(plan, chain[at - 1], chain[at]) }
  claim chain[chain.size - 1] != chain[0]

  chain_ends_earlier(plan, chain, chain.size - 1)
}

proof fn chain_ends_earlier(plan: Plan, chain: [Int], end: Int) {
  require 1 <= end < chain.size
  require every at in 1..chain.size { is_described_by(plan, chain[at - 1], chain[at]) }
  claim plan.entries.get(chain[0]) is some(first)
    and plan.entries.get(chain[end]) is some(last)
    and last.order < first.order

  if end > 1 { chain_ends_earlier(plan, chain, end - 1) }
}

// "The other box" wasn't mentioned recently, but every other box was, and there is another box.
// With more words, as in "the other red box", the same holds of the objects that those words fit.
pub proof fn other_is_the_only_one_not_mentioned(
  plan: Plan,
  scene: Scene,
  request: Request,
  object: Int,
  at: Int,
) {
  require pruning.keeps_rules(plan, scene, request) and plan.has(object)

  spec said = plan.entries[object].description

  require said.details.get(at) is some(:other_than(_))

  spec rest = said.without(at)
  claim object == request.target and not request.mentioned.has(scene.things[object].id)
  claim every rival, thing in scene.things {
    if rival != object and rest.fits(thing) { request.mentioned.has(thing.id) }
  }

  claim any rival, thing in scene.things { rival != object and rest.fits(thing) }
}

// Any two measures in one row tie, no two in different rows do, and the rows are in order.
pub proof fn ties_are_just_within_rows(
  values: [F64],
  direction: Direction,
  a: F64,
  b: F64,
  row_of_a: Int,
  row_of_b: Int,
) {
  require values.all(value => not value.is_nan())
  require lines.formed_by(values, direction) is some(rows)
    and 0 <= row_of_a <= row_of_b < rows.size
    and rows[row_of_a].has(a)
    and rows[row_of_b].has(b)
  claim direction.tells_apart(a, b) == (row_of_a != row_of_b)
  claim row_of_a == row_of_b or a < b

  rows = lines.formed_by(values, direction) else return
  (low, high) = (rows[row_of_a], rows[row_of_b])
  if row_of_a < row_of_b { bands_are_apart(rows, direction, row_of_a, row_of_b) }
  gap_widens_both_ways(direction, a, low.last, high.first, b)
  gap_widens_both_ways(direction, low.first, a, b, low.last)
  gap_widens_both_ways(direction, low.first, b, a, low.last)
}

proof fn bands_are_apart(bands: [Band], direction: Direction, low: Int, high: Int) {
  require lines.are_distinct(bands, direction) and 0 <= low < high < bands.size
  claim bands[low].last < bands[high].first
    and direction.tells_apart(bands[low].last, bands[high].first)

  if low + 1 < high { bands_are_apart(bands, direction, low, high - 1) }
}

proof fn gap_widens_both_ways(direction: Direction, lower: F64, low: F64, high: F64, higher: F64) {
  claim if lower <= low <= high <= higher and direction.tells_apart(low, high) {
    direction.tells_apart(lower, higher)
  }

  gap_widens(direction, lower, low, high)
}

// "The middle jar" is one of three or five that fit, none of which tie, with as many on one side of
// it as on the other. No scale that shares the word has another jar in the middle.
pub proof fn the_middle_is_in_the_middle(said: Description, things: [Thing], middle: Middle) {
  require said.identifies(things) and identical(said.rank, some(Rank.middle(middle)))

  spec fitting = said.first_fitting(things)
  claim every at, thing in things { fitting.has(at) == said.fits(thing) }
  claim any direction in middle.directions {
    middles.is_middle(things, fitting, direction, said.object)
  }

  claim every direction in middle.directions {
    middles.is_middle(things, fitting, direction, said.object)
      or every other in fitting { not middles.is_middle(things, fitting, direction, other) }
  }
}

// "The middle row" has one row on each side of it, or two.
pub proof fn the_middle_row_is_in_the_middle(said: Description, things: [Thing], line: Line) {
  require said.identifies(things) and line.place is :middle(_)
  require any detail in said.details { identical(detail, Detail.line(line)) }
  claim said.counted().bands(things, line.direction) is some(rows)
    and any at in 1..=2 { rows.size == at + 1 + at and rows[at].has(line.measure) }

  claim things[said.object].ties_with(line.measure, line.direction)
}
