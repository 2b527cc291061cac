# Reviews

## 2027-01-08, at a9513a4
Tried through a caller that isn't committed:
- 44,000 random scenes with grids, middles, ties, tolerances and layers of landmarks, most with a conversation. A separately written listener read each phrase and struck out each part, and another search looked for a phrase for each ambiguous object. There was no wrong object, needless part or false ambiguity.
- 460,000 scenes whose kinds, attributes and relations resemble the package's own words. Some were run again without middles and rows, and some with their objects and relations reversed. No two objects shared a text, but both bugs below came from these.
- By hand: Unicode, extreme measures, the gaps that README.md and NOTES.md name, and 17 shapes of large scene, of up to 30,000 objects.

### Bugs
Both use the default vocabulary, and both need a scene in which some words give way.

**1. `describe` and `mention` can panic when an object's `also` repeats its kind.** A caller who fills `also` with every noun that fits would do that.

| id | kind | also | attributes | measures | relations |
|-|-|-|-|-|-|
| s1 | shelf | shelf, furniture | | level 1 | |
| s2 | shelf | | | level 2 | |
| a | box | | red | size 2 | on s1 |
| b | box | | red | size 1 | on s1 |
| c | box | | red | size 1 | on s1 |
| d | box | | blue, largest | size 1 | |

`describe(scene, "a")` should be "the largest red box", as it is when s1's `also` is just "furniture". The scene is accepted, and saying that a shelf is a shelf adds nothing. It stopped with `Panic at english.stet:179 "it has been checked"`.

So did `mention` of a box on s1, after a `note` of the only other box, which was on s1 too and had the attribute "other". Without the repeat, that's `Ambiguous`.

**2. An object can be reported ambiguous just because of the order of its relations.**

| id | kind | relations |
|-|-|-|
| b1, b2 | bottle | |
| t1, t2 | table | |
| model | ship in a bottle | |
| a | ship | in b1, on t1 |
| b | ship | in b2 |
| c | ship | on t2 |

`describe(scene, "a")` should be "the ship on a table and in a bottle", as it is when a's relations are listed the other way round. Rule 2 of NOTES.md allows `Ambiguous` only when no phrase that the package can form singles the object out. It failed with "a can't be singled out from b, c".

### For the owner to decide
README.md or NOTES.md allows each of these, but each could hurt a user.
1. **One unmeasured object spoils a grid.** Add a red button with no measures to a keypad of 3 by 3 gray ones, and the gray ones that aren't corners become ambiguous. Without "gray", the corners do too.
2. **An unrelated relation can make an object ambiguous.** One of two cups is "the cup at the edge of the table", in a scene where an "edge" is "of" a shelf. Once a man is "at" the table, that cup is `Ambiguous`, though nothing fits the other reading.
3. **A landmark's comparison counts the object being described.** A mug that's also a cup stands left of two cups, and is "the mug near the middle cup". There's a middle only if the listener counts that mug. SPEC.md says that a landmark is never described by way of the object.
4. **A longer name is no rival to the shorter name inside it.** A "cup" beside a "coffee cup" is "the cup", and a "red" box beside a "dark red" one is "the red box". The caller has to add the shorter words.
5. **Text that reads or sounds the same can name two objects.** "The tan jar" is said of two jars if one has a Cyrillic "a". "The dark-red cup" and "the dark red cup" are different cups.
6. **Rounding decides a difference that equals the tolerance.** With 0.1, jars at 1.0 and 1.1 are "the left jar" and "the right jar", but cups at 1.1 and 1.2 are ambiguous.
7. **`max_landmarks` refuses an object that has a phrase within the limit.** With 0, the fourth of eight boxes in a line is `TooLong` if it's tied to a lamp.
8. **A large network takes minutes, even for a phrase with no landmark.** With trees that have three random measures and are each "near" three random others, one phrase took 19 s among 10,000 and 206 s among 30,000 ("the 661st smallest tree"). With no relations, 30,000 took 0.14 s. The machine was busy, and these times include making the scene.

## 2027-01-08, second review, at abcb790
The code is as it was in the review above, so those two bugs are still open. Tried through a caller that isn't committed:
- 173,000 random scenes with a caller's own vocabulary: up to four scales that share words for lines and middles, chains of converses, and articles. Each had a conversation in which objects left the view and came back. A separately written listener read 2.7 million phrases, and struck out their parts. There was no wrong object, wrong "it" or needless part, and no object kept an ordinal where the same words with a middle would do.
- 83,000 more, whose scales' words clash with each other and with kinds and attributes. No two objects shared a text. In both sets, nothing panicked, and `mention` never refused what `describe` could say.
- All of those scenes against the code from before middles (ee503b5). No object lost its phrase.
- By hand: compound words that build on each other, the wording where rows meet landmarks, short memories, and punctuation as words. Both bugs came from these.
- For time: 8,600 networks of 100 boxes, long chains, hubs, and up to 12 scales or 100 attributes.

### Bugs
Both use the default vocabulary.

**1. After a landmark's row, a second landmark can belong to either noun, and the two readings find different objects.** Fifteen lockers fill levels 1 to 3 and 1 to 5 across. There's one door, and the lockers at 3, 4 and 5 across are "near" it. A place is (level, across).

| id | kind | relations |
|-|-|-|
| a | key | in locker (2, 3), near the door |
| b | key | in locker (2, 3) |
| c | key | in locker (2, 4), near the door |
| d | key | in locker (1, 5), near the door |

`describe(scene, "a")` gave "the key in the middle locker in the middle row and near the door". But of the lockers that are "in the middle row and near the door", the middle one is (2, 4), which holds c. NOTES.md says that where a second landmark could belong to either of two nouns, the phrase says "that is both … and …". So it should be "the key that is both in the middle locker in the middle row and near the door". Or it could be "the key near the door and in the middle locker in the middle row", which is how the package avoids this doubt where a landmark has a landmark of its own.

**2. A phrase fits two objects where one compound word leads to another.**

| id | kind | attributes |
|-|-|-|
| a | paper cup | white |
| b | coffee cup | paper, brown |
| c | cup | coffee, blue |

`describe(scene, "a")` gave "the paper cup", and should be "the white paper cup". The scene has both a "coffee cup" and a "coffee" "cup", so by NOTES.md they count as the same. That makes b a "paper" "cup" too, so the phrase breaks rule 1. The package agrees if the same words are split another way. With b as a "cup" that's "coffee", "paper" and "brown", and c as a blue "coffee cup", a is "the white paper cup". With a as a "cup" that's "paper" and "white", it's "the white cup".

Likewise, an object of the kind "red wine" is "the red wine" beside a "wine" that's "dark red", though a box that's "dark" and "red" makes that wine "red" too. It should be `Ambiguous`, as it is when given as a "wine" that's "red".

### For the owner to decide
1. **A hundred objects can take minutes.** README.md says that the slowest such scene found takes 2 s. The slow scenes here have 100 boxes, two at each level, each related to all but about one of the others. With "by" and no clashing words, one phrase took 26 s. With "at the edge of", and half of the boxes labeled, one took 13 s. Adding an "edge" that's "of" a box and a man "at" a box made that 360 s, and it ended in `TooLong`. In a plainer scene, 1,000 scattered boxes have ten levels, one in ten has a label, and each is "near" about 57 others. A phrase took 33 s, or 6 s where no scale has a `line`. The machine was busy for most of these.
2. **"The middle jar" can be the rightmost.** Take the ticket's five jars at 1, 2, 3, 4 and 4.25 across, with a tolerance of 0.5, and give them the uneven levels 1.0, 1.01, 1.03, 1.04 and 1.02. The last is "the middle jar", by level. Unlike an ordinal, the phrase doesn't say which scale it means.
3. **The article "the" can make an object ambiguous.** Of two boxes, one is on one of two floors, and is "the box on a floor". Give the floors the `article` "the", and it's `Ambiguous`.
4. **Middles change a few phrases in scenes where "middle" is never said.** That happened to 16 phrases in the 173,000 scenes, and the listener accepted each new one. In one, rebuilt with the default vocabulary, "the rightmost box on a cup" became "the bottom box on the blue box". That box is the middle of the three that are "on another box", so the ticket's promise for "scenes in which nothing is a middle" may not cover it.
