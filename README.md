# refer

A Stet package that builds short English noun phrases, such as "the large red box on the top shelf", that single out one object among the others in view. It's for assistants, games and accessibility tools, which have to speak of things that have no names.

Add it to your project with `stet add PATH_TO_THIS_FOLDER local/refer`, and then:

```stet
import local/refer { Conversation, Object, Scene, Vocabulary }

fn main() {
  objects = [
    Object { id: "oak", kind: "shelf", measures: [("level", 2.0)] },
    Object { id: "pine", kind: "shelf", measures: [("level", 1.0)] },
    Object { id: "bolts", kind: "box", relations: [("on", "oak")] },
    Object { id: "nails", kind: "box", relations: [("on", "pine")] },
    Object { id: "tea", kind: "cup", attributes: [("size", "small"), ("color", "red")] },
    Object { id: "soup", kind: "cup", attributes: [("size", "large"), ("color", "blue")] },
  ]
  scene = Scene(objects, Vocabulary { preference: ["color", "size"] })
  Console.print(refer.describe(scene, "tea"))  // the red cup

  var talk = Conversation()
  Console.print(talk.mention(scene, "bolts"))  // the box on the top shelf
  Console.print(talk.mention(scene, "bolts"))  // it
  Console.print(talk.mention(scene, "nails"))  // the other box
}
```

demo/main.stet is a longer example, which also handles ambiguity. Build it with `stet build demo/main.stet -o tmp/demo`, and run `tmp/demo`.

## Calls
| Call | What it does |
|-|-|
| `Scene(objects, vocabulary)` | Checks the objects, and fails with a `SceneError` if they're malformed, or if their words overlap in more ways than `Vocabulary.max_overlaps` allows, which is 100,000 by default. Make a new one when the view changes. |
| `describe(scene, id)` | Returns a phrase that fits that object and no other. |
| `Conversation(memory: 3)` | Starts a conversation, which remembers that many turns. |
| `talk.mention(scene, id)` | Like `describe`, but may say "it" or "the other box". It takes one turn. |
| `talk.note(ids)` | Takes one turn to record objects that came up another way, as when the listener points. |

`describe` and `mention` fail with `Ambiguous`, which lists the lookalikes, if no phrase singles out the object. They fail with `NotInView` for an unknown id, and with `TooLong` if the phrase would name more than `max_landmarks` landmarks, which is an optional last argument and 100 by default. It only guards against runaway phrases, and doesn't steer the choice: a low limit doesn't make the package look for a phrase with fewer landmarks.

## What it can say
| Phrase | What you give |
|-|-|
| the large red box | `attributes`. `Vocabulary.preference` says which to choose, and `word_order` how to order their words. |
| the box on the shelf, the bowl on a table | `relations`, in any words. `Vocabulary.converses` lists those that imply each other, such as "above" and "below". |
| the larger box, the top shelf, the third jar from the left | `measures`. The scales "size", "height", "level" (upward), "across" (rightward) and "distance" are built in. Change `Vocabulary.scales` to add your own, or to give one a `tolerance` for differences too small to see. |

The package knows only what you tell it. If a mug could be taken for a cup, give it `also: ["cup"]`, and if a crimson box could be called red, give it both words. Give a person a `pronoun`, or `none`, so that they aren't called "it". "A" or "an" is a guess from the kind's first letters, so give a kind such as "LED" or "utility knife" its `article`.

A comparison, an ordinal or "other" gives way to another phrase only if some object in view has all the attributes and the noun that its words could be taken for. The highest shelf isn't "the top shelf" while a shelf has the attribute "top", or an object has "top shelf" as its `kind` or in `also`, wherever that object is. A drawer with the attribute "top" makes no difference.

## What's proved, and what isn't
The proofs start from a scene as the package has read it, and stop at a description, before it's put into words. They cover calls that return: indexes and arithmetic are checked at run time, and the search isn't proved to end.

**Proved.** Whatever `describe` or `mention` returns, apart from a pronoun, is the wording of a description of the object whose id you gave. Of that description, and of each landmark's:
- It fits its object and no other. A comparison or an ordinal has a measure for every rival, and no tie at or before the object's place. This rests on a check of each proposal, which runs on every call.
- Without any one of its attributes, landmarks, its comparison or "other", it would no longer identify its object, or else its comparison or "other" would have a second reading. Finding those readings is only tested.
- No chain of landmarks leads back to the object that it started from, and no landmark is described by "other" or by an indefinite such as "on a table".
- It has its object's kind. If the first few attributes in order of preference would be enough, it has no later attribute, landmark or comparison. For landmarks, these two are only tested if the object could have been given a phrase like "the cup by the top red box", below.
- "The other box" wasn't named in a remembered turn, every other box was, and there is another box.

And of the calls themselves:
- `NotInView` is reported just when no object has the id.
- An object whose kind and attributes set it apart always gets a phrase. `Ambiguous` lists every lookalike, at least one, and no other object in the scene.
- `mention` takes the object's pronoun just when it has one and was the subject of the last remembered turn. That's the object of a `mention`, or the only id in a `note`.
- A conversation remembers its latest `memory` turns, and a `mention` that fails leaves it as it was.

**Only tested:**
- Reading your objects into a scene, apart from their ids. That includes which scenes are refused, sorting attributes by your preference, converses, and which words count as the same.
- Whether one word or relation is true of an object, whether two measures differ, and which comes first. The proofs take the code's word for these.
- The English wording, and that two objects never get the same text. Each phrase is also read back at run time, to find a comparison, "other" or relation that could be taken another way.
- That ambiguity isn't reported when a landmark, a comparison or "other" would have done, and that "the other box" is said where it could be.
- That the object needs all that's said of its landmarks, so that "on the red table" isn't said where "on a table" would do. Nor is "the cup by the top red box", if "the cup by the top box" finds the same cup by way of another box. That box then gets its own kind and preferred attributes where it can.
- Which attributes are kept within those first few, or beside a landmark or a comparison.
- Which landmarks count as mentioned, and when a phrase is `TooLong`.

Besides examples, there are three main kinds of random test. In one, an independent listener reads each phrase's text and has to find the object, in conversations with notes, pronouns, tolerances, preferences and changing scenes. It knows only single, distinct words. The second builds objects out of the words of other objects' phrases, and checks that no two get the same text, however their words were typed. The third gives objects attributes such as "top" and "other", and checks which phrases give way.

## Speed
With 100 objects that have a few relations each, a phrase takes a few milliseconds, and with 10,000 unrelated objects it takes about 2 ms. Networks of lookalikes are slower: about 0.02 s for a chain of 1,000, and 2 s for a chain of 10,000. A measured row of lookalikes that are all "near" each other takes 0.03 s for 100, and 9 s for 1,000. The slowest scene of 100 that we've found takes 2 s, and has ties that only dozens of landmarks can break. The search goes again for each comparison that gives way, so a chain of 300 landmarks that each lose "top" takes about 6 s.
