# Notes

## Open questions
- **Which pattern does a shared edit change, when patterns are nested?** SPEC.md says "the shared pattern". We take it to be the innermost one, which holds the item itself.
- **Is a pattern shared if its only other placement is in an unused pattern, or is trimmed so that it hides the edited item?** We say yes, so a local edit copies it and never alters that other placement.
- **Are two patterns identical if they hold a NaN in the same place?** We say no, since `==` doesn't, so a detached copy of such a pattern is never merged again. Going by the items' bytes alone would merge them.
- **May items be merged if their bytes leave out a field?** We say no, and a release that tries it is refused, since merging could turn that field's -0.0 into 0.0. That also refuses a harmless field, such as a cached Int. The alternative is to trust the caller's key.
- **Should a call be refused if its answer can't fit in memory?** We set no limit. So `flatten` of 2^50 items, or a shared edit with that many occurrences, ends the program. A `Refusal` would need a limit that the caller chooses.

## Rules that must always hold
1. The flat sequence is what my placements spell out, in order, whole or trimmed.
2. A local edit changes exactly one occurrence, and copies only the shared patterns on the path to it.
3. A shared edit changes every occurrence and nothing else, and I'm told each flat range that changed.
4. No pattern contains itself, directly or indirectly.
5. Detaching, merging and discarding unused patterns never change the flat sequence.
6. A call that's refused changes nothing.

## Other rules
- A local edit changes a pattern in place, under the same id, if it and all those above it on the path have just one placement.
- A local edit can't insert a placement of a pattern that it changes in place. That's refused as a cycle, though it would succeed if the pattern were shared, and so copied.
- A local edit detaches its occurrence even if it inserts nothing. Setting an item to the value that it had is still reported as a change.
- Changes that touch each other are still reported apart, one for each occurrence.
- `insert_before` and `insert_after` go into the pattern that holds the item, and show wherever that item does. `insert_parts` and `append` show in a trimmed placement only if it shows the items on both sides, so only a whole placement grows at its ends.
- A trim that loses all its items stays as an empty placement, and never shows anything again. It still counts as a use of its pattern. A shared edit that reaches its pattern moves it to 0..0, and until then merging tells it from an empty trim at another offset.
- The root can't be placed, even in an unused pattern, and is never merged or discarded.
- Patterns are identical if their parts are, once their children are merged. Spelling out the same items isn't enough, and a whole placement differs from a trim of everything, since later edits would treat them differently. The oldest of a group keeps its id.
- `merge_identical_by` takes two items for the same only if they're equal, have equal keys and are written as the same bytes. So it keeps 0.0 apart from -0.0, and never merges a pattern that holds a NaN.
- An id that was merged away or discarded is refused as an unknown pattern.
- A call is refused if it would give any pattern, even an unused one, more than 2^56 items.
