# Notes

## Rules that must always hold
1. A phrase fits the object that I asked about and no other, however I split its words between nouns and attributes. Each "the …" inside it fits exactly one object too, so with two tables in view it's "the bowl on a table" and never "the bowl on the table". It leaves no doubt which noun a landmark belongs to. Whoever counts rows and columns as README.md says arrives at that object. Two objects are never described by the same text, whatever words I use.
2. I'm told that an object is ambiguous only when no phrase that the package can form singles it out, or when words give way and the last search has stopped after its 1,000 tries. No object is refused because of a second reading, as attributes and a noun, that nothing in view has. Where the objects with its noun form rows and columns, an object that's alone in its place is never ambiguous, unless words give way. Rows, corners, middles and rule 3 never make an object ambiguous.
3. No word is wasted: without any one attribute, landmark, row, column, corner, comparison or "other", the phrase would no longer identify the object. An attribute may stay only to rule out a second reading. An attribute, a row or a column, at any depth, is needless if without it each "the" still fits exactly one object, no landmark is described by way of the object, and the whole phrase fits only the object. It makes no difference that the shorter words name another landmark.
4. A landmark is never described by way of the object being described, however long the chain of landmarks.
5. Attributes are chosen in my order of preference, and landmarks, comparisons, ordinals, rows and corners come in only when attributes aren't enough. If a landmark can't both follow this and be rid of a needless attribute, the attribute goes.
6. "It" is only ever the object that was just spoken of, and "the other box" is the only box that wasn't mentioned recently. With a row, it's the only one in that row.
7. Whatever is called the middle has as many on one side as on the other.
8. A scene that's accepted never crashes my program, and repeating one of an object's nouns changes no answer.
9. Whether an object is ambiguous never depends on the order in which I list relations, unless words give way and the last search stops after its 1,000 tries. Those tries are the same in every order, but a phrase beyond them could be the first that's found in some order.

## Other rules

### Choosing a phrase
- Among the phrases that it finds, the package takes the one with the least effort. An attribute or "other" counts 1, a comparison 2, a middle 3, a landmark 3 plus its own effort, "on a table" 4, and the nth place 3 + n, up to 13. A corner counts 4, and a row 3 plus its comparison, middle or place. It doesn't try every combination, so a phrase may not be the shortest.
- At equal effort, a phrase with no row or corner wins, then one with a corner, and then the earlier scale's line, counting those of its landmarks too. Between comparisons, the lower place wins, then the earlier scale, and then an ordinal over a middle. The middle of three is the second place, and of five the third. Between landmarks, the relation that's listed first wins.
- A comparison or an ordinal is among the objects that fit the rest of the phrase. Like a corner or a place within a row, it's sought among the object's lookalikes. So is a middle, which is then also sought in place of any second or third place, with that phrase's attributes, with none, or with the first few in my order of preference. A middle with other attributes may be missed.
- A row that isn't called the middle is counted from its nearer end, or from the low end if it's equally far from both.
- With three scales that have lines, a corner may be among the objects in one line, and a phrase may name all three lines.
- A landmark may be a middle, but a middle is never part of a corner. "Other" is never joined to a comparison.

### Giving way
- A kind or an attribute never gives way. An object whose kind is "top shelf" is "the top shelf", even while another shelf is the highest. Nor does a phrase give way to a middle unless it has one, or to a row or a corner unless it has a row, a corner or a middle.
- "In the top row" gives way to an object whose kind is "top row", or to a "row" with the attribute "top", even if nothing is in it. While some object is "in" an object with the noun "row", objects with its noun get corners but no rows.
- When words give way, the package tries these in turn:
  1. It looks for another phrase, which may be another wording. "Left" becomes "leftmost", for a glove or a column, and a row is then counted from its other end. A middle row is counted from an end. A corner has no second wording.
  2. It keeps an attribute, a landmark or a row to rule out the second reading. So it's "the top red box", if "the top box" could be a blue box with the attribute "top".
  3. It does without rows and corners, and then without middles.
  4. It makes the last search, unless the object and its possible landmarks have only one relation each.

### Landmarks
- An indefinite landmark has no attributes, and a landmark is never called "it".
- Where a second landmark could belong to either of two nouns, the phrase says "that is both … and …". That's after a landmark's own landmark, row or other line. A landmark that has a landmark comes last, and in a list of three or more, one that has a line comes after the plain ones.
- Where dropping a detail under rule 3 names another landmark, that landmark gets its own phrase, so "by the top red box" may become "by the large old blue box". It keeps the words that were left, such as "the top box", only if no phrase of its own is found that's clear and has no needless detail. That's the only time that an object is called by one of its `also` nouns. Otherwise those, and words that it has only by sounding like another object, just make it a rival to others.
- A landmark's own landmark is dropped in that way only from a phrase that has a row or a corner. Any other keeps "the cup by the top box on the rug", even if "the top box" is another box that the cup is by.
- Only definite landmarks count toward `max_landmarks`, or as mentioned for "other". A row isn't one. A draft that's over both that limit and 100 is refused without asking whether it would give way to a shorter one.
- Converses are followed all the way. If "under" and "below" both have the converse "above", a cat that's under a table is also below it.

### Words
- A noun is spelled as it first appeared among the nouns, and likewise an attribute or a relation. Ids, and the names of attributes and scales, are compared exactly.
- A word that has only invisible characters is blank. A blank word for lines or a middle is refused even if nothing has that measure.
- A word fits an object whichever attribute it belongs to.
- A comparison that two scales share belongs to the earlier. If an earlier scale has "left", the comparison says "leftmost", and if that's taken too, that end of the scale isn't used. If two ends are counted from the same place, only the first is, and the other says "the second outermost box". A middle's word that's also an end's word stays with the end, even of a later scale, and that middle isn't named. Scales may share a word for their lines, since "the front row" can't be taken for "the top row".
- A `pronoun` is said as given, even if it sounds like another object's phrase. An id that's given twice in a `note` counts as several, so it doesn't get its pronoun.
