// Checks that each failure's message names what the caller has to look at.

import refer { Ambiguous, NotInView, SceneError, TooLong }

test "a failure to describe an object names it, and says why" {
  ambiguous = Ambiguous { id: "tea", lookalikes: ["soup", "milk"] }
  expect "{ambiguous}" == "tea can't be singled out from soup, milk"

  not_in_view = NotInView { id: "tea" }
  expect "{not_in_view}" == "no object in the scene has the id tea"

  too_long = TooLong { id: "tea", max_landmarks: 2 }
  expect "{too_long}" == "the phrase for tea has more landmarks than max_landmarks, which is 2"
}

fn message(error: SceneError) -> Text { "{error}" }

test message {
  :duplicate_id("tea")        => "two objects have the id tea"
  :blank_word("tea")          => "tea has a blank word"
  :duplicate_scale("size")    => "two scales have the name size"
  :bad_tolerance("size")      => "the tolerance of size has to be a number that's 0 or more"
  :unknown_scale("girth")     => "the vocabulary has no scale named girth"
  :bad_measure("tea", "size") => "the size of tea has to be a single finite number"
  :unknown_landmark("oak")    => "a relation names oak, which isn't in the scene"
  :related_to_itself("tea")   => "tea has a relation to itself"
  :too_many_overlaps("tea")   => "the words of tea take the scene past max_overlaps"
}
