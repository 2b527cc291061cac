import ./english
import ./object { Object }

test "the check refuses an ordinal that counts past two objects that tie" {
  (sizes, is_clear) = each(([1.0, 2.0, 3.0], true), ([1.0, 1.0, 3.0], false))
  scene = Scene(List.filled_by(3, at => Object {
    id: "{at}",
    kind: "box",
    measures: [("size", sizes[at])],
  }))

  rank = Rank.nth(Place { direction: scene.directions[0], number: 3 })
  third_smallest = Description { object: 2, kind: "box", details: [], rank }
  expect third_smallest.singles_out(scene.things) == is_clear
}

// Returns a red and a plain box on each of three levels, of which the top two are on a rug.
fn stacked_pairs() -> Scene {
  var objects =
    List.filled_by(6, at => Object { id: "{at}", kind: "box", measures: [("level", F64(at / 2))] })
  for at in [0, 2, 4] { objects[at].attributes = [("color", "red")] }
  for at in 2..6 { objects[at].relations = [("on", "rug")] }
  Scene(objects + [Object { id: "rug", kind: "rug" }])
}

test "a row is counted and named among the objects that fit the noun and its landmarks" {
  scene = stacked_pairs()
  (is_on_rug, number, wording) = each<(Bool, Int, Text?)>(
    (false, 1, none),
    (false, 2, "red box in the second row from the bottom"),
    (true, 1, "red box in the bottom row"),
    (true, 2, none),
  )
  row = Line { direction: scene.directions[0], place: :nth(number), measure: 1.0 }
  red = scene.things[2].adjectives[0]
  var middle = Description { object: 2, kind: "box", details: [:adjective(red), :line(row)] }
  if is_on_rug { middle.details.push(:landmark("on", 6)) }
  expect middle.singles_out(scene.things) == (wording is not none)
  if wording is some(text) {
    expect english.text_of(english.before_locations(scene, middle)) == text
  }
}
