# refer

A Stet package that builds short English noun phrases, such as "the large red box on the top shelf", that single out one object among the others in view. It's for assistants, games and accessibility tools, which have to speak of things that have no names.

Add it to your project with `stet add PATH_TO_THIS_FOLDER local/refer`, and then:

```stet
import local/refer { Conversation, Object, Scene, Vocabulary }

fn main() {
  objects = [
    Object { id: "oak", kind: "shelf", measures: [("level", 2.0)] },
    Object { id: "pine", kind: "shelf", measures: [("level", 1.0)] },
    Object { id: "bolts", kind: "box", relations: [("on", "oak")] },
    Object { id: "nails", kind: "box", relations: [("on", "pine")] },
    Object { id: "tea", kind: "cup", attributes: [("size", "small"), ("color", "red")] },
    Object { id: "soup", kind: "cup", attributes: [("size", "large"), ("color", "blue")] },
  ]
  scene = Scene(objects, Vocabulary { preference: ["color", "size"] })
  Console.print(refer.describe(scene, "tea"))  // the red cup

  var talk = Conversation()
  Console.print(talk.mention(scene, "bolts"))  // the box on the top shelf
  Console.print(talk.mention(scene, "bolts"))  // it
  Console.print(talk.mention(scene, "nails"))  // the other box
}
```

demo/main.stet is a longer example, which also handles ambiguity. Build it with `stet build demo/main.stet -o tmp/demo`, and run `tmp/demo`.

## Calls
| Call | What it does |
|-|-|
| `Scene(objects, vocabulary)` | Checks the objects, and fails with a `SceneError` if they're malformed, or if their words overlap in more ways than `Vocabulary.max_overlaps` allows, which is 100,000 by default. Make a new one when the view changes. |
| `describe(scene, id)` | Returns a phrase that fits that object and no other. |
| `Conversation(memory: 3)` | Starts a conversation, which remembers that many turns. |
| `talk.mention(scene, id)` | Like `describe`, but may say "it" or "the other box". It takes one turn. |
| `talk.note(ids)` | Takes one turn to record objects that came up another way, as when the listener points. |

`describe` and `mention` fail with `Ambiguous`, which lists the lookalikes, if no phrase singles out the object. They fail with `NotInView` for an unknown id, and with `TooLong` if the phrase would name more than `max_landmarks` landmarks, which is an optional last argument and 100 by default. It only guards against runaway phrases, and doesn't steer the choice: a low limit doesn't make the package look for a phrase with fewer landmarks.

## What it can say
| Phrase | What you give |
|-|-|
| the large red box | `attributes`. `Vocabulary.preference` says which to choose, and `word_order` how to order their words. |
| the box on the shelf, the bowl on a table | `relations`, in any words. `Vocabulary.converses` lists those that imply each other, such as "above" and "below". |
| the larger box, the top shelf, the third jar from the left | `measures`. The scales "size", "height", "level" (upward), "across" (rightward) and "distance" are built in. Change `Vocabulary.scales` to add your own, or to give one a `tolerance` for differences too small to see. |
| the middle jar, the middle red jar | The same `measures`, among three or five objects. See Middles, below. |
| the top left button, the second seat from the right in the third row from the top | The same `measures`, where objects line up. See Grids, below. |

The package knows only what you tell it. If a mug could be taken for a cup, give it `also: ["cup"]`, and if a crimson box could be called red, give it both words. Give a person a `pronoun`, or `none`, so that they aren't called "it". "A" or "an" is a guess from the kind's first letters, so give a kind such as "LED" or "utility knife" its `article`.

A "coffee cup" isn't a "cup" merely by its name, so give it `also: ["cup"]` if it is one. But if the scene also has a "cup" with the attribute "coffee", the two sound the same and count as the same. That goes through any number of steps, so a "paper" "coffee cup" is then a "paper cup" too. Case and spacing make no difference to a word, but "dark-red" and "dark red" are different words. Repeating one of an object's nouns changes nothing.

A comparison, an ordinal or "other" gives way to another phrase only if some object in view has all the attributes and the noun that its words could be taken for. The highest shelf isn't "the top shelf" while a shelf has the attribute "top", or an object has "top shelf" as its `kind` or in `also`, wherever that object is. A drawer with the attribute "top" makes no difference.

## Grids
```stet
var buttons = List<Object>()
for level in 1..=3 {
  for across in 1..=3 {
    buttons.push(Object {
      id: "{level},{across}",
      kind: "button",
      measures: [("level", F64(level)), ("across", F64(across))],
    })
  }
}

Console.print(refer.describe(Scene(buttons), "3,1"))  // the top left button
```

| Level | 1 across | 2 across | 3 across |
|-|-|-|-|
| 3 | the top left button | the middle button in the top row | the top right button |
| 2 | the leftmost button in the middle row | the middle button in the middle row | the rightmost button in the middle row |
| 1 | the bottom left button | the middle button in the bottom row | the bottom right button |

A scale's `line` is its word for objects that line up. "Level" has "row" and "across" has "column". The others have none, and nor do your own, unless you give one.

Rows are counted among all the objects that fit the phrase's noun and its landmarks, whatever their attributes. A comparison or "other" is then among those in the row that fit the rest. A corner is among the objects that fit the rest of the phrase, so "the top left red button" is a corner of the red ones, which have to form both rows and columns. A landmark may have either, as in "the key in the top left locker".

**Objects form no rows** if any of these holds, and likewise for columns:
- One of them lacks the measure.
- They all tie, or no two do.
- One ties with two that don't tie with each other. With a tolerance of 0.5, levels 1.0, 1.1, 1.9 and 2.0 make two rows, but another object at 1.55 leaves none.

Only equal measures tie by default, so give the scale a `tolerance` if your rows are uneven.

Rows and corners give way as comparisons do, so there's no "top left button" by position while a button has the attribute "top left". No row is named for buttons while some button is "in" an object that you call a "row".

## Middles
Three jars side by side are "the leftmost jar", "the middle jar" and "the rightmost jar". An object is the middle one if exactly three or five objects fit the rest of the phrase, all have the measure, no two tie, and as many come before it as after. Of exactly three or five rows, the central one is "the middle row", and likewise for columns. Any other count keeps its ordinals, as in "the fourth jar from the left" of seven.

A scale's `middle` is its word for this. "Level" and "across" share "middle". The others have none, and nor do your own, unless you give one. Give "size" the word "medium", and you get "the medium cup".

A listener isn't told which scale a shared word is about. So if one jar is in the middle by level and another across, neither is "the middle jar". A middle is a comparison, and gives way as one does, so there's no "middle jar" by position while a jar has the attribute "middle".

## What's proved, and what isn't
The proofs start from a scene as the package has read it, and stop at a description, before it's put into words. They don't rule out a panic, or a search that never ends.

**Proved.** Whatever `describe` or `mention` returns, apart from a pronoun, is the wording of a description of the object whose id you gave. These rules hold for that description, and for each landmark's. The first three are checked on every call, and the proof is that only a description that passes is used.
- It fits its object and no other. A comparison or an ordinal has a measure for every rival, and no tie at or before the object's place. A corner has only the object in it.
- A middle is one of three or five objects that fit the rest. All have the measure, no two tie, and as many come before it as after.
- The middle row has exactly one row on each side, or exactly two.
- Any two objects in a row tie, and no two in different rows do. There are at least two rows, and fewer rows than objects. The same goes for columns.
- A row, a column or a corner is never joined to an indefinite landmark, such as "on a table".
- No part is wasted. Without any one attribute, landmark, row, column, comparison, corner or "other", it would no longer identify its object, or could be misheard.
- No chain of landmarks leads back to the object that it started from, though a landmark's comparison or row may count that object. No landmark is described by "other" or by an indefinite landmark.
- It uses its object's kind. If the first few attributes in order of preference would be enough, it has no later attribute, landmark, comparison, row or corner. For landmarks, this is only tested where they could be shortened, as described below.
- "The other box" doesn't count as mentioned in a remembered turn, every other box does, and there is another box. With a row or more words, that's among the boxes that they fit.

These hold for the calls themselves:
- `NotInView` is reported just when no object has the id.
- An object always gets a phrase if it has no lookalike, which is another object with its kind and all of its attributes. `Ambiguous` lists every lookalike, at least one, and no other object in the scene.
- `mention` takes the object's pronoun just when it has one and was the subject of the last remembered turn. That's the object of a `mention`, or the only id in a `note`.
- A conversation remembers its latest `memory` turns, and a `mention` that fails leaves it as it was.

**Only tested:**
- Reading your objects into a scene, apart from their ids. That includes which scenes are refused, sorting attributes by your preference, converses, which words count as the same, and that a repeated noun changes nothing.
- Whether one word or relation is true of an object, whether two measures differ, and which comes first. The proofs take the code's word for these.
- That a description uses your scale's own words and tolerance. Also that "the middle jar" or "the middle row" can't mean other objects by another scale that shares those words.
- Counting rows and columns, for corners too: which objects they're counted among, that "the third row" is the third, and that no rows are overlooked.
- The English wording, that it's plain which noun a landmark belongs to, and that two objects never get the same text. Each phrase is read back at run time to find words that could be misheard, but it isn't proved that all are found.
- That ambiguity isn't reported when a landmark, a comparison, a row, a corner or "other" would have done, as for an object that's alone in its place in a grid. Also that "the other box" is said where it could be, and that middles make no object ambiguous.
- That the order of relations doesn't decide whether an object is ambiguous. Where words give way, that rests on a last search of up to 1,000 tries, which could miss a phrase that some order finds.
- Which of several phrases is chosen, which end a row is counted from, and that "middle" is said in place of an ordinal where it could be.
- Shortening landmarks to what the whole phrase needs. "On the red table" isn't said where "on a table" would do. Nor is "the cup by the top red box", if "the cup by the top box" finds the same cup by way of another box. That box then gets its own kind and preferred attributes where it can. A landmark's row goes in the same way.
- Which of the first few preferred attributes are kept, and which are kept beside a landmark or a comparison.
- Which landmarks count as mentioned, and when a phrase is `TooLong`.

Besides examples, there are three main kinds of random test. In one, an independent listener reads each phrase's text and has to find the object, in conversations with notes, pronouns, tolerances, preferences, grids and changing scenes. It knows only single, distinct words. The second builds objects out of the words of other objects' phrases, and checks that no two get the same text, however their words were typed, and that rows, corners and middles make no object ambiguous. The third gives objects attributes such as "top", "middle" and "other", and checks which phrases give way. Others repeat nouns, shuffle relations, and compare compound words with a plain model.

## Speed
A phrase is quick if attributes single the object out, or if few objects could be an easier landmark than its own comparison or row. It's slow where many lookalikes have to be described as possible landmarks.

| Scene | One phrase takes about |
|-|-|
| 100 objects with a few relations each, or 10,000 unrelated ones | a few ms |
| A grid of 100 by 100 | 4 ms, or 0.06 s if each object is related to its four neighbors |
| A grid of 1,000 by 1,000 | 1 s |
| 10,000 seats, each "in front of" one of two screens that only the seats tell apart | 0.03 s, or 1 s if they're also "next to" each other |
| 10,000 measured trees, each "near" three others | 0.03 s, or up to 0.4 s if ties make it count columns |
| The same, if ties hide its place on every scale and there are no lines | 2 minutes, for a chain of landmarks |
| A chain of lookalikes | 0.02 s for 1,000, and 5 s for 10,000 |
| A measured row of lookalikes that are all "near" each other | 0.03 s for 100, and 8 s for 1,000 |
| 1,000 lookalikes on ten levels, each "near" dozens of others | 1 s, and at worst 33 s |
| 100 lookalikes in pairs that tie, each related to nearly all the others | 1 to 12 s, and at worst 26 s |
| The same, if their relation gives way to another reading | 1 minute, and at worst 6 minutes |

The worst times are from REVIEWS.md, on a busy machine, and aren't limits. The search goes again for each part that gives way. If that leaves no phrase, it makes up to 1,000 more tries before it reports `Ambiguous`. Among 100 objects that usually adds less than a second, but each try can take as long as a phrase.

Making a scene of 10,000 objects takes up to about 0.05 s. It takes longer where compound words lead from one to another, and about 0.4 s for 1,000 such steps.
