// Sorts measures into lines, such as the rows or the columns of a grid.

import ./scene { Direction }

// The least and the greatest measure in one line.
pub data Band { first: F64, last: F64 }

pub fn Band.has(self, value: F64) -> Bool { @first <= value <= @last }

// Returns the lines that the values form, in rising order, or none if they form none. Any two in a
// line tie, and no two in different lines do. There are at least two, and one has several values.
pub fn formed_by(values: [F64], direction: Direction) -> List<Band>? {
  var bands = List<Band>()
  for value in values.sorted_by(each => each) {
    if bands.is_empty() or direction.tells_apart(bands[bands.size - 1].last, value) {
      bands.push(Band { first: value, last: value })
    } else if direction.tells_apart(bands[bands.size - 1].first, value) {
      return none
    } else {
      bands[bands.size - 1].last = value
    }
  }

  if 2 <= bands.size < values.size { bands } else { none }
}

// Whether two of the values tie and two don't, without which no choice of them could form lines.
pub fn may_be_among(values: [F64], direction: Direction) -> Bool {
  rising = values.sorted_by(each => each)
  for at in 1..rising.size {
    if not direction.tells_apart(rising[at - 1], rising[at]) {
      return direction.tells_apart(rising[0], rising[rising.size - 1])
    }
  }

  false
}
