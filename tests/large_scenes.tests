import refer { Object, Scene, Vocabulary, describe }
import ./helpers { grid, measured, object }

test "an object is found in a row of ten thousand" {
  row = List.filled_by(10_000, at => measured(object("{at}", "red box"), "across", at))
  expect describe(Scene(row), "4321") == "the 4322nd box from the left"
}

test "a chain of a thousand landmarks can be allowed" {
  var stack: List<Object> = [object("0", "floor")]
  for at in 1..=1000 { stack.push(object("{at}", "box", [("on", "{at - 1}")])) }
  expect describe(Scene(stack), "1000", max_landmarks: 1000)
    == "the box on ".repeat(1000) + "the floor"
}

test "objects that are all near each other are found to be ambiguous without trying every chain" {
  heap = List.filled_by(60, at => {
    var box = object("{at}", "box")
    for other in 0..at { box.relations.push(("near", "{other}")) }
    box
  })

  expect describe(Scene(heap), "0") fails refer.Ambiguous { id: "0", .. }
}

test "attributes that overlap in millions of ways don't fill memory" {
  colors = ["red", "white", "blue", "green"]
  var quilt = object("quilt", "quilt")
  for one in colors {
    for other in colors {
      quilt.attributes.push(("color", if one == other { "{one}" } else { "{one} {other}" }))
    }
  }

  expect Scene([quilt], Vocabulary { max_overlaps: 5000 }) fails :too_many_overlaps("quilt")
}

test "ten thousand objects that each sound like another are within the usual limit" {
  set_time_limit(120s)
  var objects = List<Object>()
  for at in 0..5000 {
    objects.push(Object { id: "whole {at}", kind: "{at} piece jigsaw" })
    objects.push(object("apart {at}", "{at} piece jigsaw"))
  }

  expect describe(Scene(objects), "whole 7") fails refer.Ambiguous { lookalikes: ["apart 7"], .. }
}

test "a box is found in a row of a hundred that are all near each other, half with labels" {
  row = List.filled_by(100, at => {
    var box =
      measured(object("{at}", if at % 2 == 1 { "no.{at} box" } else { "box" }), "across", at)
    for other in 0..at { box.relations.push(("near", "{other}")) }
    box
  })

  expect describe(Scene(row), "50") == "the 50th box from the right"
}

// Each of these takes a few seconds at most, so a search that grows too fast meets the time limit.
test "a scene with a relation between every pair is searched in time, whatever else it has" {
  relation = each("near", "to the right of")
  has_labels = each(false, true)
  boxes_per_size = each(1, 2, 80)
  row = List.filled_by(80, at => {
    var box = measured(object("{at}", "box"), "size", at / boxes_per_size)
    if has_labels and at % 2 == 1 { box.attributes.push(("label", "no.{at}")) }
    for other in 0..at { box.relations.push((relation, "{other}")) }
    box
  })

  has_phrase = boxes_per_size == 1 or (has_labels and (boxes_per_size == 2 or relation != "near"))
  if has_phrase {
    expect describe(Scene(row), "40") succeeds
  } else {
    expect describe(Scene(row), "40") fails refer.Ambiguous { .. }
  }
}

test "a term of thousands of repeated words is read back in time" {
  song = "la ".repeat(8000) + "song"
  scene = Scene([
    Object { id: "a", kind: song, relations: [("on", "radio")] },
    Object { id: "b", kind: song },
    object("radio", "la radio"),
  ])
  expect describe(scene, "a") == "the {song} on the radio"
}

test "a needless attribute is found at the end of as many landmarks as are allowed" {
  var objects = List<Object>()
  for at, words in [
    "red box", "red box", "old tin box", "old tan box", "tin tan box", "old tin tan box",
  ] {
    objects.push(measured(object("{at}.0", words), "level", at))
    for height in 1..100 {
      objects.push(object("{at}.{height}", "tray", [("on", "{at}.{height - 1}")]))
    }
  }

  objects.push(object("a", "cup", [("on", "1.99"), ("on", "5.99")]))
  objects.push(object("b", "cup", [("on", "0.99")]))
  expect describe(Scene(objects), "a")
    == "the cup on {"the tray on ".repeat(99)}the old tin tan box"
}

test "a seat is found in a grid of 100 by 100, even if each is related to its neighbors" {
  set_time_limit(120s)
  var seats = grid("seat", 100, 100)
  if each(false, true) {
    for at in 0..seats.size {
      if at % 100 > 0 { seats[at].relations.push(("next to", seats[at - 1].id)) }
      if at >= 100 { seats[at].relations.push(("above", seats[at - 100].id)) }
    }
  }

  hats = [object("a", "hat", [("on", "40,70")]), object("b", "hat", [("on", "1,1")])]
  scene = Scene(seats + hats + [object("c", "hat", [("on", "1,1")])])
  expect describe(scene, "100,1") == "the top left seat"
  expect describe(scene, "a")
    == "the hat on the 31st seat from the right in the 40th row from the bottom"
  expect describe(scene, "b") fails refer.Ambiguous { .. }
}
