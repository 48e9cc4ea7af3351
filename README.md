# arrangement
A sequence that's assembled from placements of reusable patterns, as a song is from its riffs and verses. You define patterns of any item type, place them whole or trimmed, even inside one another, and read the result as one flat sequence. An edit at a flat position either changes every occurrence, or gives that one its own copy first.

Add it with `stet add PATH/TO/THIS/FOLDER local/arrangement`, and then:

    import local/arrangement { Arrangement }

    fn main() {
      var song = Arrangement<Text>.new()
      riff = song.define([:item("C"), :item("E"), :item("G")])
      song.append([:whole(riff), :trimmed(riff, 0, 2)])  // C E G C E

      changes = song.set(1, "Eb", :shared)  // C Eb G C Eb
      for change in changes { Console.print("redraw {change.after.start}..{change.after.end}") }

      song.set(3, "D", :local)  // Only the second riff changes.
      Console.print(song.flatten().join(" "))  // C Eb G D Eb
    }

demo/main.stet is a longer example.

## Calls
A pattern is a list of *parts*: `:item(x)`, `:whole(id)` or `:trimmed(id, start, end)`. `arrangement.items(xs)` makes a part of each item. The flat sequence is the pattern `arrangement.root`. Ranges leave out their end.

| To | Call |
|-|-|
| Build | `define(parts)`, `append(parts, pattern = root)`, `insert_parts(pattern, index, parts)`, `remove_parts(pattern, start, end)` |
| Read | `size()`, `get(position)`, `slice(start, end, pattern = root)`, `flatten()` |
| Edit at a flat position, with a scope of `:local` or `:shared` | `set(position, item, scope)`, `remove(position, scope)`, and `replace`, `insert_before` or `insert_after(position, parts, scope)` |
| Work with a passage | `copy_passage(start, end)`, `replace_passage(start, end, parts, scope)`, `move_passage(start, end, gap)`, `make_pattern(start, end)` |
| Swap one pattern for another, everywhere | `swap(old_pattern, new_pattern)` |
| Look at the structure | `locate(position)`, `parts_of(pattern)`, `size_of(pattern)`, `all_patterns()`, `pattern_count()` |
| Copy or tidy patterns | `detach(position, depth = none)`, `merge_identical()`, `merge_identical_by(key)` for floats, `discard_unused(keep = [])` |

- **Each edit returns a `Change` for every occurrence that it affects,** in order. That has the range `before` the edit and the range `after` it. To update a view, go through them in order, and replace `before.size()` items at `after.start`.
- **A trim follows its items.** When its pattern grows or shrinks, it still goes from the same first item to the same last one. If one of those is replaced, the trim shows the replacement.
- **A call that can't be done fails with a `Refusal`,** such as `:cycle` if a pattern would contain itself.
- **Items that hold floats or Maps are merged by `merge_identical_by`.** It compares their bytes too, so that 0.0 never stands in for -0.0, whatever the key. So a record of your own needs `import bytes { Bytes }` and a line such as `Cue is Bytes`. If those bytes leave something out, as `skip` does, your `stet prove` and `stet release` refuse the call.
- **An item's type may contain itself,** as `type Drill = run(F64) | circuit(List<Drill>)` does. `merge_identical_by` leaves a pattern unmerged if one of its items is over 256 levels deep, where a case counts as one level and a record as two. So a run may be inside 255 circuits.
- **An arrangement is a plain value,** so a copy of it serves for undo. When you go back to one, forget the ids that were made since.
- **To save one,** write out the `number` and the `parts_of` each of `all_patterns()`, which lists children first. To build it again, go through them in that order, `append` the root's parts, and `define` each of the others. They get new ids, so keep a map from the saved numbers to those, and use it for each placement. tests/saving.tests does this with JSON.

## Passages
A *passage* is a flat range. An empty one is a *gap*, anywhere from 0 to the size.

    var song = Arrangement<Text>.new()
    riff = song.define([:item("C"), :item("E"), :item("G")])
    song.append([:whole(riff), :item("A"), :whole(riff)])  // C E G A C E G

    held = song.define(song.copy_passage(2, 5))  // Copy G A C, and hold it.
    song.replace_passage(7, 7, song.parts_of(held) else panic("it's kept"), :local)
    // That pasted it: C E G A C E G G A C
    song.replace_passage(1, 6, [], :local)  // Cut: C G G A C
    song.move_passage(3, 5, 0)  // A C C G G

    hook = song.make_pattern(0, 2)
    song.append([:whole(hook)])  // A C C G G A C
    song.replace_passage(0, 1, [:item("B"), :item("D")], :shared)  // B D C C G G B D C

A passage's *holder* is found from the root, by going down into a placement while it shows all of the passage and something more, or, for a gap, the items on both sides. So a passage that's exactly one verse is that verse's placement, and replacing it, even with `:shared`, leaves the verse's pattern alone.

- **`copy_passage`** returns the holder's parts that the passage covers, and trims a placement that's partly covered. A placement that shows nothing counts only if it lies strictly inside. Parts that you keep loose mean just their numbers, so a later edit can make them show other items. Hold them, as below.
- **`replace_passage`** also cuts, inserts and pastes. A placement that's partly covered is trimmed to what's left, and its pattern isn't copied. At a gap, the new parts go after any empty placements. Replacing a gap with no parts does nothing, and copies nothing.
  - With `:local`, it detaches the path down to the holder, and no further. A pattern that the new parts place counts as shared, so it's never refused as a cycle.
  - With `:shared`, it changes the holder wherever that's placed. A trim that showed any of the passage shows all the new items. At a gap, it shows them only if it shows both sides.
- **`move_passage`** is a local cut and then a local insertion of the passage's parts, which stay shared. The passage and the gap are both counted before the move. It returns both changes in flat order, or none if the passage is empty or the gap is at its start or end.
- **`make_pattern`** puts the passage's parts into a new pattern, places that whole in their stead, and returns its id. That's done wherever the holder is placed, and copies nothing.

### Holding a copy, to paste later
A *held passage* is a pattern that you `define` from the copied parts, and never place. It pastes what it would show by now, had you pasted it at once, elsewhere, and left it alone. So no local edit or move changes it, and a shared edit or a swap of a pattern that it places does.

    var song = Arrangement<Int>.new()
    riff = song.define(arrangement.items([1, 2, 3]))
    song.append([:whole(riff), :item(4)])  // 1 2 3 4

    var held = song.define(song.copy_passage(1, 4))  // Hold 2 3 4.
    song.replace_passage(1, 3, [], :local)  // 1 4

    successors = song.merge_identical()
    held = song.define(song.parts_of(successors.get(held) else held) else panic("none is lost"))
    song.discard_unused(keep: [held])

    song.replace_passage(2, 2, song.parts_of(held) else panic("it's kept"), :local)  // 1 4 2 3 4

- **To paste it,** as often as you like, ask for its `parts_of` each time. Don't place it as `:whole(held)`, since an edit there could change it.
- **After every merge, hold it again,** as above, even if its id wasn't merged away. It may have become one with an identical pattern that the song places, and edits there would then change it.
- **When you discard,** put it in `keep`, which also keeps the patterns that it places. To let it go, leave it out.
- **It's a pattern like any other,** so it's counted, saved and undone with the rest, and the patterns that it places count as shared.

## Swapping
`swap` makes each placement of one pattern into a placement of another, in used and unused patterns alike.

    var song = Arrangement<Text>.new()
    riff = song.define([:item("C"), :item("E"), :item("G")])
    other = song.define([:item("D"), :item("F"), :item("B")])
    song.append([:whole(riff), :item("A"), :trimmed(riff, 0, 2)])  // C E G A C E

    changes = song.swap(riff, other)  // D F B A D F, with changes at 0..3 and 4..6
    song.swap(other, riff)  // C E G A C E

- **No trim moves, and no pattern is copied or removed.** The old pattern keeps its id and its parts. If it's to outlast `discard_unused`, put it in `keep`. A copy that was detached from it is another pattern, and isn't swapped.
- **It returns a change for each occurrence of the old pattern that shows any items,** even if they're equal to the new ones. `before` and `after` are both the range that it shows. Swapping a pattern for itself does nothing.
- **It's refused** for an unknown pattern, for the root (`:root_swapped`), and for patterns of different sizes (`:different_sizes(old_size, new_size)`). If the new pattern contains the old one, it would come to contain itself, so that's refused too, as a `:cycle`.
- **Swapping back isn't always an undo,** since it also swaps the placements that the new pattern already had.

## Items that need a way round
- **Some items can't be merged:** those that hold a stored function, those whose bytes leave out a field, and those over 256 levels deep. Keep them in a List of your own, and arrange their indexes. With `fades: List<fn(F64) -> F64>`, an `Arrangement<Int>` merges by `merge_identical()`, and `show.flatten().map(index => fades[index](0.5))` plays it.
- **`merge_identical` has no limit on an item's depth,** so one that's millions of levels deep can overflow the stack, and end the program. A browser's stack holds far fewer. If your items could be that deep, use `merge_identical_by`, with a key that doesn't recurse.
- **A claim of your own about the items may not be proved if they're stored functions,** or records of them, and that stops your release. Put the function in a case, as in `type Cue = rest | fade(fn(F64) -> F64)`. A program that makes no such claim needs no change.

## Costs
Repeats take no memory until they're read, and a pattern can have up to 2^56 items. But `flatten` lists every item, and a shared edit or a swap lists every occurrence, so those have to fit in memory.

`get` does a binary search at each level of nesting. A local edit does too, and makes its copies, and if it changes the size, it moves the later parts of the patterns on its path. A shared edit scans the parts of every pattern that contains the edited one, and walks down from each trimmed placement among them, and to each change that it reports. A swap costs about the same. `slice` and `flatten` walk down to each run of items. So very deep nesting is slow: a shared edit under 12,000 nested trims took over a second. Merging and discarding scan everything once, however often `keep` names a pattern, and merging compares the patterns whose keys are equal with one another.

A passage's calls take time for its parts and its path, and never for the items that its placements spell out. Beyond that, replacing costs what a local or shared edit does, moving costs two local edits, and making a pattern moves the holder's later parts.

With a million placements in the root, a local `set` took about 1 µs, and a shared insertion at 1,000 places about 3 ms (test/large.stet).

## What's proved
A pattern *spells out* the items that its parts show, in order (proofs/spelling.stet). The rules below are proved for items of Int, and those about merging also for a record that holds a float. They cover the calls that return. It isn't proved that no call panics or runs forever, and any index or sum that isn't proved safe is checked at run time.

Your own `stet prove` and `stet release` prove some of the rules again, for your type of item. slow/prove_every_call.sh and slow/release_and_run.sh, which the gate doesn't run, try that for many kinds of item.

- **Structure.** No pattern contains itself, directly or indirectly. Every placement names a pattern that exists, and every trim lies within its pattern.
- **Reading.** `size`, `size_of`, `get`, `slice` and `flatten` give what the placements spell out, and `locate` gives the path to that position. `all_patterns` lists each pattern once, after those that it places.
- **A local edit** of an item makes its change at that one position of the flat sequence, leaves the rest as it was, and reports just that range. It adds one new pattern for the first shared pattern on its path, and one for each below that. The only existing patterns that it alters are higher up the path, and aren't shared.
- **A shared edit** of an item, `append`, `insert_parts` or `remove_parts` replaces just the parts that it's asked to, in one pattern. Nothing else changes but where trims start and end, so every whole placement shows the edit. What the trims then show, and the ranges that are reported, are only tested.
- **A passage's parts** spell out exactly its items, and its holder is the pattern that's described above.
- **A local replacement or a move** changes the flat sequence just as it's asked to, and reports just those ranges. A replacement adds and alters patterns as a local edit does, on the path to the holder, and counts any that the new parts place as shared. A move does that for its cut, and then for its insertion.
- **A shared replacement** replaces just the passage's items in the holder. No other pattern changes but for where its trims start and end. Here too, the trims and the ranges are only tested.
- **A held passage** starts with the items that were copied, and pasting it locally inserts just the items that it has. While it's unplaced, no local edit or move changes those or places it, unless you give it as a part. Holding it again after a merge gives a held passage with the same items.
- **Making a pattern** never changes what any existing pattern spells out. It adds one pattern, which spells out the passage, and alters only the holder, which places it once.
- **A swap** makes each placement of the old pattern into the same placement of the new one, and changes no other part. It adds and removes no pattern, and changes the size of none. The flat sequence differs only inside the ranges that it reports. Those are in order, and have exactly the positions that showed the old pattern. Swapping a pattern for itself changes and reports nothing.
- **Detaching, merging and discarding** leave the flat sequence exactly as it was.
  - Detaching adds and alters patterns as a local edit does, down to its `depth`.
  - Merging loses no pattern, even an unused one. For each that it removes, it returns the one that takes its place, which spells out the same items. A poor key for `merge_identical_by` can't break these rules. But if it's given items that hold a Map, a Set or a Deque, or that contain themselves, they're only tested.
  - Discarding keeps the patterns in `keep` with their items, alters none that stays, and returns just the ids that it removed.
- **Refusals.** A refused call changes nothing. `define`, `slice`, `locate`, `detach`, `discard_unused`, `copy_passage`, `make_pattern`, `swap`, local edits and local replacements are refused just when an argument is bad, or they'd make a cycle or a pattern that's too long. A move is refused if its passage or gap is bad, and otherwise only if a pattern on the path to the gap has no room for the passage.

The rest is only tested, by examples and by random calls against a plain model (tests/):
- After a shared edit or replacement, or a change to a pattern's parts, trims follow their items and the right ranges are reported. Such a call is refused only when it should be.
- Just which parts a passage's calls return and leave in the holder, such as the empty placements, and that a placement isn't trimmed unless it's partly covered.
- A held passage pastes what it would show had it been pasted at once, even after shared edits and swaps, and no other call places it.
- A move foresees, before it cuts, whether its insertion would make a pattern too long. The insertion checks that again on every call, and would panic rather than be refused halfway.
- A swap reports one range for each occurrence, and so neither joins two that touch nor splits one.
- Which `Refusal` a call fails with, and the sizes that it gives.
- A passage's calls don't visit the items that its placements spell out, and a repeat in `keep` costs no more than reading it.
- Apart from scanning each pattern's own parts, a shared edit or a swap doesn't visit the repeats that it doesn't report, and merging takes time in step with the patterns if its key tells items apart.
- Detaching leaves nothing on the path shared, and returns the right copies. Merging finds every identical pattern, merges no others and keeps the oldest, and discarding finds every unused one.
- Merging keeps the items of each pattern, and so the flat sequence, if they hold a Map, a Set or a Deque, or contain themselves, however deeply.
- An arrangement that's saved and built again has the same patterns.
