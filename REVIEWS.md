# Reviews

## 2027-01-08, at a9513a4
Tried through a caller that isn't committed:
- 44,000 random scenes with grids, middles, ties, tolerances and layers of landmarks, most with a conversation. A separately written listener read each phrase and struck out each part, and another search looked for a phrase for each ambiguous object. There was no wrong object, needless part or false ambiguity.
- 460,000 scenes whose kinds, attributes and relations resemble the package's own words. Some were run again without middles and rows, and some with their objects and relations reversed. No two objects shared a text, but both bugs below came from these.
- By hand: Unicode, extreme measures, the gaps that README.md and NOTES.md name, and 17 shapes of large scene, of up to 30,000 objects.

### Bugs
Both use the default vocabulary, and both need a scene in which some words give way.

**1. `describe` and `mention` can panic when an object's `also` repeats its kind.** A caller who fills `also` with every noun that fits would do that.

| id | kind | also | attributes | measures | relations |
|-|-|-|-|-|-|
| s1 | shelf | shelf, furniture | | level 1 | |
| s2 | shelf | | | level 2 | |
| a | box | | red | size 2 | on s1 |
| b | box | | red | size 1 | on s1 |
| c | box | | red | size 1 | on s1 |
| d | box | | blue, largest | size 1 | |

`describe(scene, "a")` should be "the largest red box", as it is when s1's `also` is just "furniture". The scene is accepted, and saying that a shelf is a shelf adds nothing. It stopped with `Panic at english.stet:179 "it has been checked"`.

So did `mention` of a box on s1, after a `note` of the only other box, which was on s1 too and had the attribute "other". Without the repeat, that's `Ambiguous`.

**2. An object can be reported ambiguous just because of the order of its relations.**

| id | kind | relations |
|-|-|-|
| b1, b2 | bottle | |
| t1, t2 | table | |
| model | ship in a bottle | |
| a | ship | in b1, on t1 |
| b | ship | in b2 |
| c | ship | on t2 |

`describe(scene, "a")` should be "the ship on a table and in a bottle", as it is when a's relations are listed the other way round. Rule 2 of NOTES.md allows `Ambiguous` only when no phrase that the package can form singles the object out. It failed with "a can't be singled out from b, c".

### For the owner to decide
README.md or NOTES.md allows each of these, but each could hurt a user.
1. **One unmeasured object spoils a grid.** Add a red button with no measures to a keypad of 3 by 3 gray ones, and the gray ones that aren't corners become ambiguous. Without "gray", the corners do too.
2. **An unrelated relation can make an object ambiguous.** One of two cups is "the cup at the edge of the table", in a scene where an "edge" is "of" a shelf. Once a man is "at" the table, that cup is `Ambiguous`, though nothing fits the other reading.
3. **A landmark's comparison counts the object being described.** A mug that's also a cup stands left of two cups, and is "the mug near the middle cup". There's a middle only if the listener counts that mug. SPEC.md says that a landmark is never described by way of the object.
4. **A longer name is no rival to the shorter name inside it.** A "cup" beside a "coffee cup" is "the cup", and a "red" box beside a "dark red" one is "the red box". The caller has to add the shorter words.
5. **Text that reads or sounds the same can name two objects.** "The tan jar" is said of two jars if one has a Cyrillic "a". "The dark-red cup" and "the dark red cup" are different cups.
6. **Rounding decides a difference that equals the tolerance.** With 0.1, jars at 1.0 and 1.1 are "the left jar" and "the right jar", but cups at 1.1 and 1.2 are ambiguous.
7. **`max_landmarks` refuses an object that has a phrase within the limit.** With 0, the fourth of eight boxes in a line is `TooLong` if it's tied to a lamp.
8. **A large network takes minutes, even for a phrase with no landmark.** With trees that have three random measures and are each "near" three random others, one phrase took 19 s among 10,000 and 206 s among 30,000 ("the 661st smallest tree"). With no relations, 30,000 took 0.14 s. The machine was busy, and these times include making the scene.
