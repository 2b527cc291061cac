// A storeroom assistant, which tells someone what to fetch.

import refer { Ambiguous, Conversation, Object, Scene, Vocabulary }

fn shelf(level: Int) -> Object {
  Object { id: "shelf-{level}", kind: "shelf", measures: [("level", F64(level))] }
}

fn box(id: Str, size: Str, color: Str, on: Str) -> Object {
  Object {
    id,
    kind: "box",
    attributes: [("size", size), ("color", color)],
    relations: [("on", on)],
  }
}

fn jar(across: Int) -> Object {
  Object { id: "jar-{across}", kind: "jar", measures: [("across", F64(across))] }
}

fn storeroom() -> Scene {
  var objects: List<Object> = [
    box("bolts", "large", "red", on: "shelf-3"),
    box("fuses", "small", "red", on: "shelf-3"),
    box("rags", "large", "blue", on: "shelf-3"),
    box("nails", "large", "red", on: "shelf-1"),
    Object { id: "stepladder", kind: "ladder", measures: [("height", 1.5)] },
    Object { id: "roof-ladder", kind: "ladder", measures: [("height", 4.0)] },
    Object { id: "bucket-1", kind: "bucket" },
    Object { id: "bucket-2", kind: "bucket" },
  ]

  for level in 1..=3 { objects.push(shelf(level)) }
  for across in 1..=5 { objects.push(jar(across)) }
  Scene(objects, Vocabulary { preference: ["color", "size"] })
}

fn main() {
  scene = storeroom()
  var talk = Conversation()
  steps = [
    ("Fetch", "roof-ladder"),
    ("Leave", "stepladder"),
    ("Take down", "bolts"),
    ("Open", "bolts"),
    ("Fill", "jar-4"),
    ("Empty", "bucket-1"),
  ]

  for (verb, id) in steps {
    phrase = talk.mention(scene, id) catch Ambiguous(problem) {
      Console.print("({problem})")
      continue
    }

    Console.print("{verb} {phrase}.")
  }

  // The listener picks up a bucket, which gives us a way to tell the two apart.
  talk.note(["bucket-2"])
  Console.print("No, empty {talk.mention(scene, "bucket-1")}.")
}
