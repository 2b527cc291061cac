// Sorts measures into lines, such as the rows or the columns of a grid.

import ./direction { Direction }

// The least and the greatest measure in one line.
pub data Band { first: F64, last: F64 }

pub fn Band.has(self, value: F64) -> Bool { @first <= value <= @last }

// Returns the lines that the values form, in rising order, or none if they form none. Any two in a
// line tie, and no two in different lines do. There are at least two, and one has several values.
pub fn formed_by(values: [F64], direction: Direction) -> List<Band>? {
  spec are_numbers = values.all(value => not value.is_nan())
  claim if result is some(bands) and are_numbers {
    2 <= bands.size < values.size
      and are_distinct(bands, direction)
      and (every value in values {
        any band in bands { band.has(value) }
      })
      and every band in bands { values.has(band.first) }
  }

  rising = values.sorted_by(each => each)
  var bands = List<Band>()
  for at, value in rising {
    invariant if are_numbers {
      are_distinct(bands, direction)
        and (every earlier in rising[..at] {
          any band in bands { band.has(earlier) }
        })
        and (every band in bands { values.has(band.first) })
        and if bands.last() is some(band) { at > 0 and band.last == rising[at - 1] }
    }

    if not add(edit bands, value, direction) { return none }
  }

  if 2 <= bands.size < values.size { bands } else { none }
}

// Takes the next value in rising order, and returns false if it ties with only part of a line.
fn add(edit bands: List<Band>, value: F64, direction: Direction) -> Bool {
  spec is_next = not value.is_nan() and if (old bands).last() is some(band) { band.last <= value }
  claim if result and is_next and are_distinct(old bands, direction) {
    are_distinct(bands, direction)
  }

  if edit bands.last() is some(band) and not direction.tells_apart(band.last, value) {
    band.last = value
    return not direction.tells_apart(band.first, value)
  }

  bands.push(Band { first: value, last: value })
  true
}

// The ends of each band tie, and it's plainly beyond the one before.
pub spec fn are_distinct(bands: [Band], direction: Direction) -> Bool {
  (every band in bands {
    band.first <= band.last and not direction.tells_apart(band.first, band.last)
  })
    and every at in 1..bands.size {
      bands[at - 1].last < bands[at].first
        and direction.tells_apart(bands[at - 1].last, bands[at].first)
    }
}

// Whether two of the values tie and two don't, without which no choice of them could form lines.
pub fn may_be_among(values: [F64], direction: Direction) -> Bool {
  rising = values.sorted_by(each => each)
  for at in 1..rising.size {
    if not direction.tells_apart(rising[at - 1], rising[at]) {
      return direction.tells_apart(rising[0], rising[rising.size - 1])
    }
  }

  false
}
