# Notes

## Open questions
- Does a landmark's own "the" have to fit exactly one object? We take it that it does. With two tables in view, the package never says "the bowl on the table", even if only one bowl is on a table. It says "the bowl on a table".

## Rules that must always hold
1. A phrase fits the object that I asked about and no other, and so does each "the …" inside it.
2. I'm told that an object is ambiguous only when no phrase that the package can form singles it out.
3. No word is wasted: without any one attribute, landmark, comparison or "other", the phrase would no longer identify the object.
4. A landmark is never described by way of the object being described, however long the chain of landmarks.
5. Attributes are chosen in my order of preference, and landmarks, comparisons and ordinals come in only when attributes aren't enough.
6. "It" is only ever the object that was just spoken of, and "the other box" is the only box that wasn't mentioned recently.
