import refer { Ambiguous, Conversation, NotInView, Object, Scene }
import ./helpers { measured, next_phrases, object }

fn room() -> List<Object> {
  [object("red", "red box"), object("blue", "blue box"), object("lamp", "lamp")]
}

fn talk(objects: [Object], ids: Str, memory: Size = 3) -> Text {
  scene = Scene(objects)
  var conversation = Conversation(memory)
  ids.words().map(id => conversation.mention(scene, id)).join(", ")
}

test "the pronoun it means the object of the last phrase" {
  expect talk(room(), "red red red lamp red") == "the red box, it, it, the lamp, the red box"
}

test "the other box is the only one that wasn't mentioned recently" {
  expect talk(room(), "red blue red") == "the red box, the other box, the red box"
  expect talk(room() + [object("tan", "tan box")], "red blue tan")
    == "the red box, the blue box, the other box"
}

test "old mentions are forgotten" {
  expect talk(room(), "red lamp blue", memory: 2).ends_with("the other box")
  expect talk(room(), "red lamp blue", memory: 1).ends_with("the blue box")
  expect talk(room(), "red red", memory: 0) == "the red box, the red box"
}

test "other can be joined by an attribute, but not by a comparison" {
  var boxes = List.filled_by(3, at => measured(object("{at}", "red box"), "size", at))
  boxes.push(measured(object("blue", "blue box"), "size", 9))
  expect talk(boxes, "0 2 1") == "the smallest box, the largest red box, the other red box"
}

test "a landmark counts as mentioned, but isn't what the pronoun it means" {
  objects = room() + [object("a", "cup", [("in", "red")]), object("b", "cup", [("in", "blue")])]
  expect talk(objects, "a blue") == "the cup in the red box, the other box"
  expect talk(objects, "a red") == "the cup in the red box, the red box"
  expect talk(objects, "red b") == "the red box, the cup in the blue box"
}

test "an object can have its own pronoun, or none" {
  expect talk([Object { id: "a", kind: "queen", pronoun: "her" }], "a a") == "the queen, her"
  expect talk([Object { id: "a", kind: "guard", pronoun: none }], "a a") == "the guard, the guard"
}

test "twins can be told apart once the listener has pointed to one" {
  scene = Scene([object("a", "box"), object("b", "box")])
  var conversation = Conversation()
  expect conversation.mention(scene, "b") fails Ambiguous { id: "b", lookalikes: ["a"] }
  conversation.note(["a"])
  expect conversation.mention(scene, "a") == "it"
  expect conversation.mention(scene, "b") == "the other box"
}

test "the pronoun it has no meaning after a turn with several objects, or none" {
  var conversation = Conversation()
  conversation.note(["red"])
  if each(true, false) { conversation.note(["lamp", "red"]) } else { conversation.note([]) }
  expect conversation.mention(Scene(room()), "red") == "the red box"
}

test "an object that has left the view gets no pronoun, and is no reason to say other" {
  var conversation = Conversation()
  conversation.note(["red"])
  later = Scene(room()[1..])
  expect conversation.mention(later, "red") fails NotInView { id: "red" }
  expect conversation.mention(later, "blue") == "the box"
}

test "the pronoun it and the word IT keep their own spellings" {
  managers = [object("a", "IT manager"), object("b", "HR manager")]
  expect talk(managers, "a a") == "the IT manager, it"
  expect talk([object("a", "IT"), object("b", "box")], "b b") == "the box, it"
}

test "an id that's noted twice counts as mentioned, but doesn't get its pronoun" {
  var conversation = Conversation()
  conversation.note(["red", "red"])
  expect next_phrases(room()[..2], conversation) == ["the red box", "the other box"]
}

test "an indefinite landmark doesn't count as mentioned" {
  var objects: List<Object> = [
    object("red", "red table"),
    object("blue", "blue table"),
    object("a", "bowl", [("on", "red")]),
    object("b", "bowl"),
  ]

  expect talk(objects, "a blue") == "the bowl on a table, the blue table"
  objects[3].relations = [("on", "blue")]
  expect talk(objects, "a blue") == "the bowl on the red table, the other table"
}
