# arrangement
A sequence that's assembled from placements of reusable patterns, as a song is from its riffs and verses. You define patterns of any item type, place them whole or trimmed, even inside one another, and read the result as one flat sequence. An edit at a flat position either changes every occurrence, or gives that one its own copy first.

Add it with `stet add PATH/TO/THIS/FOLDER local/arrangement`, and then:

    import local/arrangement { Arrangement }

    fn main() {
      var song = Arrangement<Text>.new()
      riff = song.define([:item("C"), :item("E"), :item("G")])
      song.append([:whole(riff), :trimmed(riff, 0, 2)])  // C E G C E

      changes = song.set(1, "Eb", :shared)  // C Eb G C Eb
      for change in changes { Console.print("redraw {change.after.start}..{change.after.end}") }

      song.set(3, "D", :local)  // Only the second riff changes.
      Console.print(song.flatten().join(" "))  // C Eb G D Eb
    }

demo/main.stet is a longer example.

## Calls
A pattern is a list of *parts*: `:item(x)`, `:whole(id)` or `:trimmed(id, start, end)`. `arrangement.items(xs)` makes a part of each item. The flat sequence is the pattern `arrangement.root`. Ranges leave out their end.

| To | Call |
|-|-|
| Build | `define(parts)`, `append(parts, pattern = root)`, `insert_parts(pattern, index, parts)`, `remove_parts(pattern, start, end)` |
| Read | `size()`, `get(position)`, `slice(start, end, pattern = root)`, `flatten()` |
| Edit at a flat position, with a scope of `:local` or `:shared` | `set(position, item, scope)`, `remove(position, scope)`, and `replace`, `insert_before` or `insert_after(position, parts, scope)` |
| Look at the structure | `locate(position)`, `parts_of(pattern)`, `size_of(pattern)`, `all_patterns()`, `pattern_count()` |
| Copy or tidy patterns | `detach(position, depth = none)`, `merge_identical()`, `merge_identical_by(key)` for floats, `discard_unused(keep = [])` |

- **Each edit returns a `Change` for every occurrence that it affects,** in order. That has the range `before` the edit and the range `after` it. To update a view, go through them in order, and replace `before.size()` items at `after.start`.
- **A trim follows its items.** When its pattern grows or shrinks, it still goes from the same first item to the same last one. If one of those is replaced, the trim shows the replacement.
- **A call that can't be done fails with a `Refusal`,** such as `:cycle` if a pattern would contain itself.
- **Items that hold floats or Maps are merged by `merge_identical_by`.** It compares their bytes too, so that 0.0 never stands in for -0.0, whatever the key. So a record of your own needs `import bytes { Bytes }` and a line such as `Cue is Bytes`. If those bytes leave something out, as `skip` does, your `stet prove` and `stet release` refuse the call.
- **An arrangement is a plain value,** so a copy of it serves for undo. When you go back to one, forget the ids that were made since.
- **To save one,** write out the `number` and the `parts_of` each of `all_patterns()`, which lists children first. To build it again, go through them in that order, `append` the root's parts, and `define` each of the others. They get new ids, so keep a map from the saved numbers to those, and use it for each placement. tests/saving.tests does this with JSON.

## Costs
Repeats take no memory until they're read, and a pattern can have up to 2^56 items. But `flatten` lists every item, and a shared edit lists every occurrence, so those have to fit in memory.

`get` does a binary search at each level of nesting. A local edit does too, and makes its copies, and if it changes the size, it moves the later parts of the patterns on its path. A shared edit scans the parts of every pattern that contains the edited one, and walks down from each trimmed placement among them, and to each change that it reports. `slice` and `flatten` walk down to each run of items. So very deep nesting is slow: a shared edit under 12,000 nested trims took over a second. Merging and discarding scan everything, and merging compares the patterns whose keys are equal with one another.

With a million placements in the root, a local `set` took about 1 µs, and a shared insertion at 1,000 places about 3 ms (test/large.stet).

## What's proved
The claims speak of what the placements spell out, which spelling.stet defines from the parts alone. They're proved for items of Int, and those about merging for a record that holds a float too. They cover the calls that return. That no call panics or runs forever isn't proved, and indexes and sums that aren't proved safe are checked at run time.

- **Structure.** No pattern contains itself, directly or indirectly. Every placement names a pattern that exists, and every trim lies within its pattern.
- **Reading.** `size`, `size_of`, `get`, `slice` and `flatten` give what the placements spell out, and `locate` gives the path to that position. `all_patterns` lists each pattern once, after those that it places.
- **A local edit** makes its change at that one position of the flat sequence, leaves the rest as it was, and reports just that range. It adds one pattern for each on its path from the first shared one down. It alters no other existing pattern than those above that one: the root, and patterns that have a single placement.
- **A shared edit,** `append`, `insert_parts` or `remove_parts` replaces just the parts that it's asked to, in one pattern. Nothing else changes but where trims start and end, so every whole placement shows the edit.
- **Detaching, merging and discarding** leave the flat sequence exactly as it was, even if `merge_identical_by`'s key tells no items apart. Detaching adds and alters patterns as a local edit does, down to its `depth`. Merging loses no pattern, even an unused one: it returns a successor for just those that it removed, and each spells out the same items. Discarding keeps the patterns in `keep` with their items, alters none that stays, and returns just the ids that it removed.
- **Refusals.** A refused call changes nothing. `define`, `slice`, `locate`, `detach`, `discard_unused` and local edits are refused just when they should be.

The rest is only tested, by examples and by random calls against a plain model (tests/):
- After a shared edit, or a change to a pattern's parts, trims follow their items and the right ranges are reported. So what a trim shows after such an edit is only tested, and so is when one is refused.
- Which `Refusal` a call fails with.
- Apart from scanning each pattern's own parts, a shared edit doesn't visit the repeats that it doesn't report, and merging takes time in step with the patterns if its key tells items apart.
- Detaching leaves nothing on the path shared, and returns the right copies. Merging finds every identical pattern, merges no others and keeps the oldest, and discarding finds every unused one.
- Merging keeps the items of each pattern, and so the flat sequence, if they hold a Map, a Set or a Deque. slow/importing.sh, which the gate doesn't run, checks that a program which merges them passes its own `stet prove`.
- An arrangement that's saved and built again has the same patterns.
