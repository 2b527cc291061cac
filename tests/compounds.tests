// Checks scenes in which one compound word leads to another.

import refer { Ambiguous, Object, Scene, describe }
import ./helpers { phrases }

// Makes an object from its terms, such as "dark red,wine", of which the last is its kind. They're
// also its id.
fn from_terms(text: Str) -> Object {
  var terms = text.split(',').list()
  kind = terms.pop() else panic("an object needs a kind")
  Object { id: text, kind, attributes: terms.map(term => ("look", "{term}")) }
}

test "a paper coffee cup is a paper cup, once the scene makes it a cup" {
  cups = ["white,paper cup", "paper,brown,coffee cup", "coffee,blue,cup"].map(from_terms)
  expect phrases(cups)[0] == "the white paper cup"
  expect phrases(cups[..2])[0] == "the paper cup"
}

test "a dark red wine is a red wine, once the scene makes it red" {
  scene = Scene(["red wine", "dark red,wine", "dark,red,box"].map(from_terms))
  expect describe(scene, "red wine") fails Ambiguous { lookalikes: ["dark red,wine"], .. }
  expect describe(scene, "dark red,wine") == "the dark red wine"
}
