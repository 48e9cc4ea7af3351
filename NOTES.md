# Notes

## Rules that must always hold
1. The flat sequence is what my placements spell out, in order, whole or trimmed, and a passage's parts spell out exactly its items.
2. A local edit, of an item or a passage, or a move, changes the flat sequence just where and as I asked. It copies only the shared patterns on the paths to its holders, and never changes what a held passage pastes.
3. A shared edit changes every occurrence and nothing else. After a shared edit or a swap, I'm told each flat range that changed.
4. No pattern contains itself, directly or indirectly.
5. Detaching, merging, discarding and making a pattern never change the flat sequence, or what any pattern that stays spells out, whatever the items are. So a program that merges items whose bytes leave out a field, even a harmless one, is refused a release.
6. A swap changes the size of no pattern.
7. A call that's refused changes nothing, even if it's only the second half of a move that can't be done.

## Other rules
### Editing
- A pattern is shared even if its only other placement is in an unused pattern, or is trimmed so that it hides what's edited. So a local edit copies it, and never alters that other placement.
- A local edit changes a pattern in place, under the same id, if neither it nor any above it on the path is shared.
- A local edit of an item can't insert a placement of a pattern that it changes in place. That's refused as a cycle, though it would succeed if the pattern were shared, and so copied.
- A local edit of an item detaches its occurrence even if it inserts nothing. Setting an item to the value that it had is still reported as a change.
- Changes that touch each other are still reported apart, one for each occurrence.
- `insert_before` and `insert_after` go into the pattern that holds the item, and show wherever that item does. `insert_parts` and `append` show in a trimmed placement only if it shows the items on both sides, so only a whole placement grows at its ends.
- What's shared at a move's gap is judged after its cut. Moving an empty passage, or a passage to its own start or end, copies nothing.
- Making a pattern copies nothing, and moves no trim of the holder.
- If a swap's old pattern contains the new one, its occurrences are still reported in full.

### Placements that show nothing
- A trim that loses all its items stays as an empty placement, and never shows anything again. It still counts as a use of its pattern. A shared edit that reaches its pattern moves it to 0..0, which a swap doesn't, and until then merging tells it from an empty trim at another offset.
- An empty placement is one of a passage's parts only if it lies strictly inside the passage. At a gap, new parts go after any empty placements there.
- Replacing a gap with parts that show nothing still inserts them, and detaches the path if that's local, but no change is reported.

### Merging and discarding
- Patterns are identical if their parts are, once their children are merged. Spelling out the same items isn't enough, and a whole placement differs from a trim of everything, since later edits would treat them differently. The oldest of a group keeps its id.
- Discarding takes no longer if `keep` names a pattern many times.
- A pattern that holds a NaN is identical to no other, so even a detached copy of it is never merged again.

### Refusals
- The root can't be placed, even in an unused pattern, and is never merged or discarded.
- An id that was merged away or discarded is refused as an unknown pattern.
- A call is refused if it would give any pattern, even an unused one, more than 2^56 items.
- A range that's reversed or outside the sequence is refused as `:no_such_range`, and so is a move's gap that's outside it, even if the passage is empty. A gap strictly inside the passage is `:gap_in_passage`, and making a pattern of a gap is `:empty_passage`.
- A swap is refused for an unknown pattern, then for the root as either pattern (`:root_swapped`), then for different sizes (`:different_sizes`, with the old pattern's first), and then as a cycle. The first two apply even to swapping a pattern for itself, and the last even if the new pattern's trims hide all of the old one.
