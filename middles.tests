import ./object { Object }
import ./scene { Scene }

// Returns which of some jars is "middle". Each is given as its level and how far across it is.
fn middle_jar(places: [(Int, Int)]) -> Int? {
  scene = Scene(List.filled_by(places.size, at => Object {
    id: "{at}",
    kind: "jar",
    measures: [("level", F64(places[at].0)), ("across", F64(places[at].1))],
  }))

  scene.middles[0].among(scene.things, List.filled_by(places.size, at => at))
}

test "only three or five objects have a middle" {
  count = each(1..10)
  expect middle_jar(List.filled_by(count, at => (0, at * at))) == match count {
    3 => some(1)
    5 => some(2)
    else => none
  }
}

test "there's no middle if any two tie" {
  expect middle_jar([(0, 4), (0, 3), (0, 5), (0, 1), (0, 2)]) == 1
  expect middle_jar([(0, 4), (0, 3), (0, 4), (0, 1), (0, 2)]) is none
}

test "a shared word means an object only if the scales that have a middle agree on it" {
  expect middle_jar([(1, 3), (2, 2), (3, 1)]) == 1
  expect middle_jar([(2, 1), (1, 1), (3, 2)]) == 0
  expect middle_jar([(2, 1), (1, 2), (3, 3)]) is none
}
