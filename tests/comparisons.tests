import refer { Object, Scale, ScaleEnd, Vocabulary }
import ./helpers { phrases, scale_of, spaced }

test "two objects take a comparative, and more take a superlative or an ordinal" {
  expect phrases(spaced("size", "box", [2.0, 1.0])) == ["the larger box", "the smaller box"]
  expect phrases(spaced("size", "box", [3.0, 1.0, 4.0, 2.0]))
    == ["the second largest box", "the smallest box", "the largest box", "the second smallest box"]
}

test "a row is counted from its nearer end" {
  row = phrases(spaced("across", "box", List.filled_by(30, at => F64(at - 15))))
  expect row[0] == "the leftmost box" and row[2] == "the third box from the left"
  expect row[18] == "the 12th box from the right" and row[29] == "the rightmost box"
}

test "a comparison is used only if attributes aren't enough, and is among those that have them" {
  var row = spaced("size", "box", [1.0, 2.0, 3.0])
  for at, color in ["red", "red", "blue"] { row[at].attributes.push(("color", color)) }
  expect phrases(row) == ["the smallest box", "the larger red box", "the blue box"]
}

test "objects that tie have no place, and nobody is asked to count past them" {
  expect phrases(spaced("size", "box", [0.0, -0.0, 1.0])) == ["?", "?", "the largest box"]
  expect phrases(spaced("size", "box", [1.0, 1.0, 2.0, 3.0, 3.0]))[2] == "?"
  expect phrases(spaced("size", "box", [1.0, 1.0, 2.0, 3.0, 4.0, 5.0]))[2]
    == "the fourth largest box"
}

test "a rival that wasn't measured could be anywhere on the scale" {
  expect phrases(spaced("size", "box", [1.0, 2.0]) + [Object { id: "x", kind: "box" }])
    == ["?", "?", "?"]
}

test "a difference within the tolerance isn't used" {
  weight = Scale {
    name: "weight",
    low: ScaleEnd("lighter", "lightest"),
    high: ScaleEnd("heavier", "heaviest"),
    tolerance: 0.5,
  }

  expect phrases(spaced("weight", "box", [1.0, 1.5, 2.25]), Vocabulary { scales: [weight] })
    == ["?", "?", "the heaviest box"]
}

test "the most extreme measures can be compared" {
  expect phrases(spaced("level", "box", [F64.max_value(), -F64.max_value()]))
    == ["the top box", "the bottom box"]
}

test "the earlier scale is used when two would do" {
  var pair = spaced("across", "box", [1.0, 2.0]), vocabulary = Vocabulary {}
  for at in 0..2 { pair[at].measures.push(("size", F64(at))) }
  expect phrases(pair, vocabulary) == ["the smaller box", "the larger box"]
  vocabulary.scales.reverse()
  expect phrases(pair, vocabulary) == ["the left box", "the right box"]
}

test "distance has the words nearer and farther" {
  trees = spaced("distance", "tree", [2.0, 5.0, 9.0, 14.0])
  expect phrases([trees[0], trees[2]]) == ["the nearer tree", "the farther tree"]
  expect phrases(trees) == [
    "the nearest tree",
    "the second nearest tree",
    "the second farthest tree",
    "the farthest tree",
  ]
}

test "rounding decides a difference that equals the tolerance" {
  var vocabulary = Vocabulary {}
  scale_of(edit vocabulary, "across").tolerance = 0.1
  jars = spaced("across", "jar", [1.0, 1.1])
  cups = spaced("across", "cup", [1.1, 1.2])
  expect phrases(jars, vocabulary) == ["the left jar", "the right jar"]
  expect phrases(cups, vocabulary) == ["?", "?"]
}
