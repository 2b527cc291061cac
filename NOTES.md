# Notes

## Rules that must always hold
1. A phrase fits the object that I asked about and no other, however I split its words between nouns and attributes, and so does each "the …" inside it. It leaves no doubt which noun a landmark belongs to. Whoever counts rows and columns as README.md says arrives at that object. Two objects are never described by the same text, whatever words I use.
2. I'm told that an object is ambiguous only when no phrase that the package can form singles it out, or when words give way and the last search has stopped after its 1,000 tries. No object is refused because of a second reading, as attributes and a noun, that nothing in view has. Where the objects with its noun form rows and columns, an object that's alone in its place is never ambiguous, unless words give way. An object that has a phrase without rows and corners is never ambiguous because of them, and the same goes for middles.
3. No word is wasted: without any one attribute, landmark, row, column, corner, comparison or "other", the phrase would no longer identify the object. An attribute may stay only to rule out a second reading. An attribute, a row or a column, at any depth, is needless if without it each "the" still fits exactly one object, no landmark is described by way of the object, and the whole phrase fits only the object. It makes no difference that the shorter words name another landmark. No object becomes ambiguous for this.
4. A landmark is never described by way of the object being described, however long the chain of landmarks.
5. Attributes are chosen in my order of preference, and landmarks, comparisons, ordinals, rows and corners come in only when attributes aren't enough. If a landmark can't both follow this and be rid of a needless attribute, the attribute goes.
6. "It" is only ever the object that was just spoken of, and "the other box" is the only box that wasn't mentioned recently. With a row, it's the only one in that row.
7. Whatever is called the middle has as many on one side as on the other.
8. A scene that's accepted never crashes my program, and repeating one of an object's nouns changes no answer.
9. Whether an object is ambiguous never depends on the order in which I list relations, unless words give way and the last search stops after its 1,000 tries. Those tries are the same in every order, but a phrase beyond them could be the first that's found in some order.

## Other rules
- A landmark's own "the" fits exactly one object. With two tables in view, it's "the bowl on a table" and never "the bowl on the table", even if only one bowl is on a table.
- A kind or an attribute never gives way to a comparison. An object whose kind is "top shelf" is "the top shelf", even while another shelf is the highest.
- A landmark's comparison, ordinal, row or corner may count the object being described. In "the mug near the second smallest cup", the mug may be one of the cups.
- Among the phrases that it finds, the package takes the one with the least effort. An attribute or "other" counts 1, a comparison 2, a middle 3, a landmark 3 plus its own effort, "on a table" 4, and the nth place 3 + n, up to 13. A corner counts 4, and a row 3 plus its comparison, middle or place. It doesn't try every combination, so a phrase has no needless part but may not be the shortest.
- Between comparisons that take equal effort, the lower place wins, and then the earlier scale. The middle of three is the second place, and of five the third. If that leaves a middle tied with an ordinal, the ordinal wins.
- At equal effort a phrase with no row or corner wins, then one with a corner, and then the earlier scale's line. Those of its landmarks count too. A row that isn't called the middle is counted from its nearer end, or from the low end if it's equally far from both.
- A corner, or a place within a row, is sought among the object's lookalikes, as any comparison is. With three scales that have lines, a corner may be among the objects in one line, and a phrase may name all three lines.
- A middle is a comparison, for a landmark too, but is never part of a corner. It's among exactly three or five objects that fit the rest of the phrase. All of them need the measure, and no two may tie. The middle row is the central one of exactly three or five.
- A middle is sought among the object's lookalikes, and then in place of any second or third place, with that phrase's attributes, with none, or with the first few in my order of preference. A middle with other attributes may be missed.
- No noun has both a row or corner and an indefinite landmark. A row isn't a landmark: it doesn't count toward `max_landmarks`, and mentions nothing.
- A comparison or an ordinal is among the objects that fit the rest of the phrase. All of them need the measure, and there can be no tie at or before the object's place. Differences are worked out in floating point, so 1.0 and 1.1 are just outside a tolerance of 0.1.
- Where scales that share a word have different middles, neither is named. That goes for "the middle row" too, if they share both words. A middle's word that's also an end's word stays with the end, even of a later scale, and that middle isn't named.
- Scales may share a word for their middle. Any other comparison that two scales share belongs to the earlier. If an earlier scale has "left", the comparison says "leftmost", and if that's taken too, that end of the scale isn't used. If two ends are counted from the same place, only the first is, and the other says "the second outermost box". Scales may share a word for their lines, since "the front row" can't be taken for "the top row". A blank word for lines or a middle is refused even if nothing has that measure.
- A comparison, an ordinal, a row, a corner or "other" gives way only if some object in view has all the attributes and the noun that its words could be taken for, and then another phrase is sought. An `also` noun counts as the kind does, and where that object is doesn't matter. If some kind is "left glove", the glove on the left is "the leftmost glove".
- "In the top row" gives way to an object whose kind is "top row", or to a "row" with the attribute "top", even if nothing is in it. A middle row that gives way is counted from an end. Any other is tried as "the leftmost column" for "the left column", and then from its other end. A corner has no second wording. No row is named for a noun while some object with that noun is "in" an object with the noun "row", but corners still are. A phrase with no middle never gives way to one, and if it has no row or corner either, it never gives way to those.
- Where giving way leaves no other phrase, an attribute, a landmark or a row is kept to rule out the second reading. So it's "the top red box", and not ambiguous, if "the top box" could be a blue box with the attribute "top". A place is still counted only among the object's lookalikes.
- A relation likewise gives way to an object that its words could name, such as a "jack in the box". Where two relations clash, as "by" and "stand by" do in "the tv stand by the door", both give way, whatever fits the other reading. Kinds and attributes never give way to a relation.
- The relation that's listed first wins a tie. If that leads only to words that give way, the landmarks are tried in other orders, and other phrases are tried for them, before the object is called ambiguous. That isn't done where the object and its possible landmarks have only one relation each.
- Converses are followed all the way. If "under" and "below" both have the converse "above", a cat that's under a table is also below it.
- An `article` of "the" is never used for one of several objects.
- Words that differ only in case, spacing or invisible characters are one word. A noun is spelled as it first appeared among the nouns, and likewise an attribute or a relation. A word that has only invisible characters is blank. Letters that merely look alike, such as a Latin and a Cyrillic "a", differ. Ids, and the names of attributes and scales, are compared exactly.
- A word fits an object whichever attribute it belongs to. If a scene has both "dark red" and an object that's "dark" and "red", they count as the same, and likewise for a noun such as "coffee cup", or a "red" "wine glass" and a "red wine" "glass". That goes through any number of steps: once a "coffee cup" counts as a "cup", a "paper" one is a "paper cup". Overlaps between words that are gained in this way count toward `max_overlaps`.
- Where dropping an attribute names another landmark, that landmark gets its own phrase, so "by the top red box" may become "by the large old blue box". It keeps the words that were left, such as "the top box", only if no phrase of its own is found that's clear and has no needless attribute. As that last resort, it may be called by one of its `also` nouns. An attribute stays if the phrase that's left could be misheard.
- A landmark's own landmark goes in that way only from a phrase that has a row or a corner. Any other keeps "the cup by the top box on the rug", even if "the top box" is another box that the cup is by.
- Apart from such a landmark, an object is always called by its `kind`. Its `also` nouns, and words that it has only by sounding like another object, just make it a rival to others.
- "It", "other" and indefinite landmarks apply only to the object being described, and never to a landmark. An indefinite landmark has no attributes, and "other" is never joined to a comparison.
- A definite landmark counts as mentioned for "other", but is never what "it" means. An indefinite one doesn't count.
- A `pronoun` is said as given, even if it sounds like another object's phrase.
- After a `note` of several objects, or of none, nothing is "it". An id that's given twice counts as several.
- Where a second landmark could belong to either of two nouns, the phrase says "that is both … and …". That's after a landmark's own landmark, row or other line. A landmark that has a landmark comes last, and in a list of three or more, one that has a line comes after the plain ones.
- `max_landmarks` is there because a phrase can double in length with each level of landmarks. A low one doesn't make the package look for another phrase: with 0, "the box tied to the lamp" is `TooLong`, even if "the fourth box from the left" would do. An indefinite landmark doesn't count. A draft that's over both the limit and 100 is refused without asking whether it would give way to a shorter one.
