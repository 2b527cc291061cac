# refer

This Stet package builds short English noun phrases, such as "the large red box on the top shelf", that single out one object among the others in view. It's for assistants, games and accessibility tools, which have to speak of things that have no names.

You list the objects in view and ask for one of them. The package says just enough to rule out the others, or tells you that it can't.

## Getting a phrase
Add the package to your project with `stet add PATH_TO_THIS_FOLDER local/refer`. Then make a `Scene` from your objects, and call `describe` with an object's id.

```stet
import local/refer { Object, Scene, Vocabulary }

fn main() {
  objects = [
    Object { id: "oak", kind: "shelf", measures: [("level", 2.0)] },
    Object { id: "pine", kind: "shelf", measures: [("level", 1.0)] },
    Object { id: "bolts", kind: "box", relations: [("on", "oak")] },
    Object { id: "nails", kind: "box", relations: [("on", "pine")] },
    Object { id: "tea", kind: "cup", attributes: [("size", "small"), ("color", "red")] },
    Object { id: "soup", kind: "cup", attributes: [("size", "large"), ("color", "blue")] },
  ]
  scene = Scene(objects, Vocabulary { preference: ["color", "size"] })
  Console.print(refer.describe(scene, "tea"))    // the red cup
  Console.print(refer.describe(scene, "bolts"))  // the box on the top shelf
}
```

An object needs an `id`, which is never said, and a `kind`, which is the noun that it's called by. The `Vocabulary` is optional, and its defaults suit everyday English. A scene never changes, so make a new one when the view does.

The package tries attributes first. If they aren't enough, it compares the object with others, or brings in a *landmark*, which is another object such as that shelf.

| Phrase | How to get it |
|-|-|
| the large red box | Give `attributes`. `Vocabulary.preference` says which to choose, and `word_order` says how to order their words. |
| the box on the shelf, the bowl on a table | Give `relations`, in any words. `Vocabulary.converses` lists those that imply each other, such as "above" and "below". |
| the larger box, the top shelf, the third jar from the left | Give `measures`. The scales "size", "height", "level" (upward), "across" (rightward) and "distance" are built in. Change `Vocabulary.scales` to add your own, or to give one a `tolerance` for differences too small to see. |
| the top left button, the middle jar | Give the same `measures`. See [Grids](#grids) and [Middles](#middles). |

The package knows only what you tell it:
- If a mug could be taken for a cup, give it `also: ["cup"]`. If a crimson box could be called red, give it both words.
- Give a person a `pronoun`, or `none`, so that they aren't called "it".
- "A" or "an" is a guess from the kind's first letters, so give a kind such as "LED" or "utility knife" its `article`.

## Holding a conversation
A `Conversation` remembers recent mentions, so that it can say "it" or "the other box".

```stet
import local/refer { Conversation, Object, Scene }

fn main() {
  scene = Scene([
    Object { id: "bolts", kind: "box", attributes: [("color", "red")] },
    Object { id: "nails", kind: "box", attributes: [("color", "blue")] },
  ])
  var talk = Conversation()
  Console.print(talk.mention(scene, "bolts"))  // the red box
  Console.print(talk.mention(scene, "bolts"))  // it
  Console.print(talk.mention(scene, "nails"))  // the other box
}
```

Each `mention` takes one turn. So does `talk.note(ids)`, which records objects that came up in another way, as when the listener points. A conversation remembers three turns, unless you ask for another number, as in `Conversation(memory: 5)`. The scene may change from one turn to the next.

## When there's no phrase
If nothing singles out the object, the call fails with `Ambiguous`. That lists its *lookalikes*, which are the other objects that have its kind and all of its attributes.

```stet
import local/refer { Ambiguous, Object, Scene }

fn main() {
  scene = Scene([Object { id: "a", kind: "bucket" }, Object { id: "b", kind: "bucket" }])
  phrase = refer.describe(scene, "a") catch Ambiguous(problem) {
    "one of {problem.lookalikes.size + 1} buckets"
  }

  Console.print(phrase)  // one of 2 buckets
}
```

`describe` and `mention` can fail in two other ways:
- They fail with `NotInView` if no object has the id.
- They fail with `TooLong` if the phrase would name more than `max_landmarks` landmarks. That's an optional last argument, and is 100 by default.

`Scene` fails with a `SceneError` if the objects or the scales are malformed, as when two objects share an id. It also does if their words overlap in more ways than `Vocabulary.max_overlaps` allows, which is 100,000 by default.

demo/main.stet is a longer example. Build it with `stet build demo/main.stet -o tmp/demo`, and run `tmp/demo`.

## The finer rules
You can use the package without these. NOTES.md has the rest, such as how it chooses among several phrases.

### Grids
Where objects line up, a phrase can name a row, a column or a corner.

```stet
import local/refer { Object, Scene }

fn main() {
  var buttons = List<Object>()
  for level in 1..=3 {
    for across in 1..=3 {
      buttons.push(Object {
        id: "{level},{across}",
        kind: "button",
        measures: [("level", F64(level)), ("across", F64(across))],
      })
    }
  }

  scene = Scene(buttons)
  Console.print(refer.describe(scene, "3,1"))  // the top left button
  Console.print(refer.describe(scene, "3,2"))  // the middle button in the top row
}
```

These are the phrases for all nine buttons:

| Level | 1 across | 2 across | 3 across |
|-|-|-|-|
| 3 | the top left button | the middle button in the top row | the top right button |
| 2 | the leftmost button in the middle row | the middle button in the middle row | the rightmost button in the middle row |
| 1 | the bottom left button | the middle button in the bottom row | the bottom right button |

A larger grid has phrases such as "the second seat from the right in the third row from the top". A landmark may have a row or a corner too, as in "the key in the top left locker".

A scale's `line` is its word for objects that line up. "Level" has "row" and "across" has "column". The others have none, and nor do your own, unless you give one.

Rows are counted among all the objects that fit the phrase's noun and its landmarks, whatever their attributes. A comparison or "other" is then among those in the row that fit the rest. A corner is among the objects that fit the rest of the phrase, so "the top left red button" is a corner of the red ones, which have to form both rows and columns.

Objects form no rows if any of these holds, and the same goes for columns:
- One of them lacks the measure.
- They all tie, or no two do.
- One ties with two that don't tie with each other. With a tolerance of 0.5, levels 1.0, 1.1, 1.9 and 2.0 make two rows, but another object at 1.55 leaves none.

Only equal measures tie by default, so give the scale a `tolerance` if your rows are uneven.

### Middles
Three jars side by side are "the leftmost jar", "the middle jar" and "the rightmost jar". An object is the middle one if exactly three or five objects fit the rest of the phrase, all have the measure, no two tie, and as many come before it as after. Of exactly three or five rows, the central one is "the middle row", and likewise for columns. Any other count keeps its ordinals, as in "the fourth jar from the left" of seven.

A scale's `middle` is its word for this. "Level" and "across" share "middle". The others have none, and nor do your own, unless you give one. Give "size" the word "medium", and you get "the medium cup".

A listener isn't told which scale a shared word is about. So if one jar is in the middle by level and another across, neither is "the middle jar". The same goes for "the middle row", if two scales share both words.

### Words that count as the same
Case, spacing and invisible characters make no difference to a word. Repeating one of an object's nouns changes nothing.

A "coffee cup" isn't a "cup" merely by its name, so give it `also: ["cup"]` if it is one. But if the scene also has a "cup" with the attribute "coffee", the two sound the same and count as the same. So do "dark red" and an object that's "dark" and "red", and so do a "red" "wine glass" and a "red wine" "glass". That goes through any number of steps, so once a "coffee cup" counts as a "cup", a "paper" one is a "paper cup" too. The overlaps between words that are gained in this way count toward `max_overlaps`.

### Words that give way
The highest shelf isn't "the top shelf" while another shelf has the attribute "top", since a listener could take it either way. The comparison *gives way*, and the package looks for another phrase.

A comparison, an ordinal, a middle, a row, a corner or "other" gives way only if some object in view has all the attributes and the noun that its words could be taken for. An object that has "top shelf" as its `kind` or in `also` counts too, wherever it is. A drawer with the attribute "top" makes no difference to a shelf.

A relation likewise gives way to an object that its words could name, such as a "jack in the box".

## Known limits
- **The last search stops after 1,000 tries.** If words give way and leave no phrase, the package tries the landmarks in other orders, and other phrases for them. After 1,000 tries it reports `Ambiguous`, though a phrase could still exist, and another order of the relations could find it.
- **`max_landmarks` doesn't steer the choice.** It only guards against runaway phrases, which can double in length with each level of landmarks. With 0, "the box tied to the lamp" is `TooLong`, even if "the fourth box from the left" would do.
- **One unmeasured object spoils a grid.** Add a red button with no measures to nine gray ones in a keypad, and the five that aren't in a corner are ambiguous.
- **Rounding decides a difference that equals the tolerance.** With a tolerance of 0.1, measures of 1.0 and 1.1 differ, but 1.1 and 1.2 tie.
- **"Middle" doesn't say which scale it means.** If there's no middle across, the rightmost jar may be "the middle jar" by a small difference in level. A `tolerance` for that scale prevents it.
- **Text that only looks or sounds the same can name two objects.** "Dark-red" and "dark red" are different words, and so are a Latin and a Cyrillic "a".
- **An unrelated relation can make an object ambiguous.** Where two relations clash, as "by" and "stand by" do in "the tv stand by the door", both give way, even if nothing fits the other reading.
- **An `article` of "the" is never used for one of several objects.** A box on one of two plain floors is "the box on a floor". If the floors have that article, it's ambiguous beside another box.
- **A landmark's comparison, ordinal, row or corner may count the object being described.** In "the mug near the second smallest cup", the mug may be one of the cups.

## Speed
A phrase is quick if attributes single the object out, or if few objects could be an easier landmark than its own comparison or row. It's slow where many lookalikes have to be described as possible landmarks.

| Scene | One phrase takes about |
|-|-|
| 100 objects with a few relations each, or 10,000 unrelated ones | a few ms |
| A grid of 100 by 100 | 4 ms, or 0.06 s if each object is related to its four neighbors |
| A grid of 1,000 by 1,000 | 1 s |
| 10,000 seats, each "in front of" one of two screens that only the seats tell apart | 0.03 s, or 1 s if they're also "next to" each other |
| 10,000 measured trees, each "near" three others | 0.03 s, or up to 0.4 s if ties make it count columns |
| The same, if ties hide its place on every scale and there are no lines | 2 minutes, for a chain of landmarks |
| A chain of lookalikes | 0.02 s for 1,000, and 5 s for 10,000 |
| A measured row of lookalikes that are all "near" each other | 0.03 s for 100, and 8 s for 1,000 |
| 1,000 lookalikes on ten levels, each "near" dozens of others | 1 s, and at worst 33 s |
| 100 lookalikes in pairs that tie, each related to nearly all the others | 1 to 12 s, and at worst 26 s |
| The same, if their relation gives way to another reading | 1 minute, and at worst 6 minutes |

The worst times were measured on a busy machine, and aren't limits. The search goes again for each part that gives way. Among 100 objects the last search usually adds less than a second, but each of its tries can take as long as a phrase.

Making a scene of 10,000 objects takes up to about 0.05 s. It takes longer where compound words lead from one to another, and about 0.4 s for 1,000 such steps.

## What's proved, and what's only tested
The proofs start from a scene as the package has read it, and stop at a description, before it's put into words. They don't rule out a panic, or a search that never ends.

### Proved
Whatever `describe` or `mention` returns, apart from a pronoun, is the wording of a description of the object whose id you gave. These rules hold for that description, and for each landmark's. The first three are checked on every call, and the proof is that only a description that passes is used.
- It fits its object and no other. A comparison or an ordinal has a measure for every rival, and no tie at or before the object's place. A corner has only the object in it.
- A middle is one of three or five objects that fit the rest. All have the measure, no two tie, and as many come before it as after.
- The middle row has exactly one row on each side, or exactly two.
- Any two objects in a row tie, and no two in different rows do. There are at least two rows, and fewer rows than objects. The same goes for columns.
- A row, a column or a corner is never joined to an indefinite landmark, such as "on a table".
- No part is wasted. Without any one attribute, landmark, row, column, comparison, corner or "other", it would no longer identify its object, or could be misheard.
- No chain of landmarks leads back to the object that it started from, though a landmark's comparison or row may count that object. No landmark is described by "other" or by an indefinite landmark.
- It uses its object's kind. If the first few attributes in order of preference would be enough, it has no later attribute, landmark, comparison, row or corner. For landmarks, this is only tested where they could be shortened, as described below.
- "The other box" doesn't count as mentioned in a remembered turn, every other box does, and there is another box. With a row or more words, that's among the boxes that they fit.

These rules hold for the calls themselves:
- `NotInView` is reported just when no object has the id.
- An object always gets a phrase if it has no lookalike. `Ambiguous` lists every lookalike, at least one, and no other object in the scene.
- `mention` takes the object's pronoun just when it has one and was the subject of the last remembered turn. That's the object of a `mention`, or the only id in a `note`.
- A conversation remembers its latest `memory` turns, and a `mention` that fails leaves it as it was.

### Only tested
- Your objects are read into a scene correctly, apart from their ids, which are proved. That covers which scenes are refused, the order of your preference, converses, which words count as the same, and that a repeated noun changes nothing.
- The code is right about whether a word or a relation is true of an object, whether two measures differ, and which comes first. The proofs take its word for these.
- A description uses your scale's own words and tolerance. "The middle jar" or "the middle row" can't mean other objects by another scale that shares those words.
- Rows and columns are counted correctly, for corners too. They're counted among the right objects, "the third row" is the third, and no rows are overlooked.
- The English wording is right, it's plain which noun a landmark belongs to, and two objects never get the same text. Each phrase is read back at run time to find words that could be misheard, but it isn't proved that all are found.
- Ambiguity isn't reported when a landmark, a comparison, a row, a corner or "other" would have done, as for an object that's alone in its place in a grid. "The other box" is said where it could be, and middles make no object ambiguous.
- The order of relations doesn't decide whether an object is ambiguous, within the last search's limit.
- The right one of several phrases is chosen, a row is counted from its nearer end, and "middle" is said in place of an ordinal where it could be.
- Landmarks are shortened to what the whole phrase needs. "On the red table" isn't said where "on a table" would do. Nor is "the cup by the top red box", if "the cup by the top box" finds the same cup by way of another box. That box then gets its own kind and preferred attributes where it can. A landmark's row goes in the same way.
- The right ones of the first few preferred attributes are kept, and the right ones are kept beside a landmark or a comparison.
- The right landmarks count as mentioned, and `TooLong` is reported just when it should be.

Besides examples, there are three main kinds of random test:
- An independent listener reads each phrase's text and has to find the object, in conversations with notes, pronouns, tolerances, preferences, grids and changing scenes. It knows only single, distinct words.
- Objects are built out of the words of other objects' phrases. No two may get the same text, however their words were typed, and rows, corners and middles may make no object ambiguous.
- Objects are given attributes such as "top", "middle" and "other", to check which phrases give way.

Other random tests repeat nouns, shuffle relations, and compare compound words with a plain model. A script runs each example on this page.
