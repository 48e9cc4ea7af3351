# Notes

## Open questions
None.

## Rules that must always hold
1. The flat sequence is what my placements spell out, in order, whole or trimmed.
2. A local edit changes exactly one occurrence, and copies only the shared patterns on the path to it.
3. A shared edit changes every occurrence and nothing else, and I'm told each flat range that changed.
4. No pattern contains itself, directly or indirectly.
5. Detaching, merging and discarding unused patterns never change the flat sequence, whatever the items are.
6. A call that's refused changes nothing, even if it's only the second half of a move that can't be done.
7. A local replacement or a move changes the flat sequence just as I asked, and copies only shared patterns on the paths to its holders.
8. A passage's parts spell out exactly its items.
9. Making a pattern never changes what any existing pattern spells out.
10. A swap changes the size of no pattern.
11. After a swap, the flat sequence differs only inside the ranges that I'm told of.
12. No local edit or move changes what a held passage pastes.
13. A program that merges items whose bytes leave out a field, even a harmless one, is refused a release.

## Other rules
- A shared edit of an item changes the innermost pattern, which holds the item itself.
- A pattern is shared even if its only other placement is in an unused pattern, or is trimmed so that it hides what's edited. So a local edit copies it, and never alters that other placement.
- A local edit changes a pattern in place, under the same id, if neither it nor any above it on the path is shared.
- A local edit of an item can't insert a placement of a pattern that it changes in place. That's refused as a cycle, though it would succeed if the pattern were shared, and so copied.
- A local edit of an item detaches its occurrence even if it inserts nothing. Setting an item to the value that it had is still reported as a change.
- Changes that touch each other are still reported apart, one for each occurrence.
- `insert_before` and `insert_after` go into the pattern that holds the item, and show wherever that item does. `insert_parts` and `append` show in a trimmed placement only if it shows the items on both sides, so only a whole placement grows at its ends.
- A trim that loses all its items stays as an empty placement, and never shows anything again. It still counts as a use of its pattern. A shared edit that reaches its pattern moves it to 0..0, and until then merging tells it from an empty trim at another offset.
- The root can't be placed, even in an unused pattern, and is never merged or discarded.
- Patterns are identical if their parts are, once their children are merged. Spelling out the same items isn't enough, and a whole placement differs from a trim of everything, since later edits would treat them differently. The oldest of a group keeps its id.
- `merge_identical_by` takes two items for the same only if they're equal, have equal keys and are written as the same bytes. So it keeps 0.0 apart from -0.0.
- A pattern that holds a NaN is identical to no other, so even a detached copy of it is never merged again.
- An id that was merged away or discarded is refused as an unknown pattern.
- A call is refused if it would give any pattern, even an unused one, more than 2^56 items.
- No call is refused because its answer can't fit in memory. `flatten` of 2^50 items, or a shared edit or a swap with that many occurrences, ends the program.

### Passages
- A passage's holder is found from the root, by going down into a placement while it shows all of the passage and something more, or, for a gap, the items on both sides.
- A passage's parts are the holder's parts that it covers, with a partly covered placement trimmed to what's covered. A placement that shows nothing counts only if it lies strictly inside the passage.
- A replacement trims a partly covered placement to what's left, without copying its pattern. At a gap, the new parts go after any empty placements there.
- A local replacement detaches the path down to the holder, and no further. A pattern that the new parts place counts as shared, so it's never refused as a cycle.
- After a shared replacement, a trim that showed any of the passage has lost those items, and shows all the new ones. At a gap, a trim shows them only if it shows both sides.
- Replacing a gap with no parts does nothing. Parts that show nothing are still inserted, and detach the path if that's local, but no change is reported.
- A move is a local cut and then a local insertion of the passage's parts, so what's shared at the gap is judged after the cut. Moving an empty passage, or a passage to its own start or end, does nothing.
- Making a pattern changes the holder wherever it's placed, copies nothing, and moves no trim of the holder.
- A range that's reversed or outside the sequence is refused as `:no_such_range`, and so is a move's gap that's outside it, even if the passage is empty. A gap strictly inside the passage is `:gap_in_passage`, and making a pattern of a gap is `:empty_passage`.
- A call's time doesn't grow with the number of items that the passage's placements spell out.

### Swaps
- A swap turns every placement of the old pattern, even in an unused pattern, into the same placement of the new one. No trim moves, even an empty one, and no pattern is copied or removed.
- It reports the range of each occurrence of the old pattern that shows any items, in flat order, even if its items stay the same. If the old pattern contains the new one, its occurrences are still reported in full.
- It's refused for an unknown pattern, then for the root as either pattern (`:root_swapped`), then for different sizes (`:different_sizes`, with the old pattern's first), and then as a cycle.
- Swapping a pattern for itself does nothing, but is still refused if that's the root or an unknown pattern.
- A swap whose new pattern contains the old one is refused as a cycle, even if the new pattern's trims hide all of the old one.
