// How objects are compared along a scale, and when two measures tie.

import ./spelling { as_said, sound_of }
import ./thing { Thing }
import ./vocabulary { Scale, ScaleEnd }

// One way of looking along a scale, such as largest first.
pub data Direction { scale: Int, is_high_first: Bool, tolerance: F64, words: ScaleEnd, line: Text? }

// The same direction, which is said as "leftmost" even among two.
pub fn Direction.as_of_many(take self) -> Direction {
  @words.of_two = @words.of_many
  self
}

// This is written without `abs` so that proofs can see that the order of a and b doesn't matter.
pub fn Direction.tells_apart(self, a: F64, b: F64) -> Bool {
  (a < b and b - a > @tolerance) or (b < a and a - b > @tolerance)
}

pub spec fn Direction.has_no_tie(self, values: [F64]) -> Bool {
  every later in 0..values.size {
    every earlier in 0..later { @tells_apart(values[earlier], values[later]) }
  }
}

// Sorts the values, so that only neighbors need comparing.
pub fn Direction.tells_all_apart(self, values: [F64]) -> Bool {
  proved require every value in values { not value.is_nan() }
  claim result == @has_no_tie(values)

  rising = values.sorted_by(value => value)
  proof permutation_all_pairs(rising, values, (a, b) => @tells_apart(a, b))
  for at, value in rising {
    invariant @has_no_tie(rising[..at])

    if at > 0 and not @tells_apart(rising[at - 1], value) { return false }
    prove every earlier in 0..at { @tells_apart(rising[earlier], value) } by {
      gap_widens(self, rising[earlier], rising[at - 1], value)
    }
  }

  true
}

pub proof fn gap_widens(direction: Direction, low: F64, middle: F64, high: F64) {
  claim if low <= middle and middle <= high and direction.tells_apart(middle, high) {
    direction.tells_apart(low, high)
  }
}

// Returns the directions that objects can be compared in. A word belongs to only one of them, so
// where an earlier scale has "left", the glove further left is "the leftmost glove". If that word
// is taken too, the direction is left out. Likewise only one direction is counted from "the left".
pub fn directions_for(things: [Thing], scales: [Scale]) -> List<Direction> {
  var directions = List<Direction>(), taken = Set<Text>(), origins = Set<Text>()
  for position, scale in scales {
    if not things.any(thing => thing.measures.has(position)) { continue }
    for is_high_first in [false, true] {
      end = if is_high_first { scale.high } else { scale.low }
      var words = end_as_said(end, scale.name)
      if not taken.add(sound_of(words.of_many)) { continue }
      if not taken.add(sound_of(words.of_two)) { words.of_two = words.of_many }
      if words.counted_from is some(origin) and not origins.add(sound_of(origin)) {
        words.counted_from = none
      }

      directions.push(Direction {
        scale: position,
        is_high_first,
        tolerance: scale.tolerance,
        words,
        line: scale.line.map(word => as_said(word, scale.name)),
      })
    }
  }

  directions
}

fn end_as_said(end: ScaleEnd, owner: Str) -> ScaleEnd {
  ScaleEnd {
    of_two: as_said(end.of_two, owner),
    of_many: as_said(end.of_many, owner),
    counted_from: end.counted_from.map(origin => as_said(origin, owner)),
  }
}
