import ./vocabulary { ScaleEnd }

fn upward(tolerance: F64) -> Direction {
  words = ScaleEnd("bottom", "bottom")
  Direction { scale: 0, is_high_first: false, tolerance, words, line: "row" }
}

fn row_count(values: [F64], tolerance: F64) -> Int? { formed_by(values, upward(tolerance))?.size }

test "there have to be two rows, and a row of two" {
  expect row_count([2.0, 1.0, 2.0], 0.0) == 2
  expect row_count([0.0, -0.0, F64.max_value(), -F64.max_value()], 0.0) == 3
  expect row_count([], 0.0) is none
  expect row_count([1.0, 1.0, 1.0], 0.0) is none
  expect row_count([1.0, 2.0, 3.0], 0.0) is none
}

test "a value that ties with two rows leaves no rows" {
  expect row_count([2.0, 2.1, 1.9, 1.0, 1.1, 0.9], 0.5) == 2
  expect row_count([2.0, 2.1, 1.55, 1.0, 1.1, 0.9, 7.0], 0.5) is none
}

test "rows are formed just where ties split the values into groups" (drawn: List<u8>) {
  values = drawn.first_items(8).map(each => F64(each % 12))
  tolerance = each(0.0, 1.0, 2.5)
  var groups = List<List<F64>>()
  for value in values {
    groups.push_unique(values.filter(other => (other - value).abs() <= tolerance))
  }

  are_rows = groups.sum(group => group.size) == values.size
    and groups.size >= 2
    and groups.any(group => group.size >= 2)
  bands = formed_by(values, upward(tolerance))
  expect (bands is not none) == are_rows
  if bands is some(rows) {
    expect may_be_among(drawn.map(each => F64(each % 12)), upward(tolerance))
    expect rows.map(row => values.filter(value => row.has(value)))
      == groups.sorted_by(group => group[0])
  }
}
