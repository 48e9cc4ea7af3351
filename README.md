# arrangement
Songs, training plans and lighting shows repeat the same passages, sometimes inside one another. This package stores each of those once, as a *pattern*, and reads all of their placements as one *flat sequence*. When you edit an item, you choose whether every occurrence changes or only that one, and you're told which ranges to redraw.

Add it with `stet add PATH/TO/THIS/FOLDER local/arrangement`, and run this program:

    import local/arrangement { Arrangement }

    fn main() {
      var song = Arrangement<Text>.new()
      riff = song.define([:item("C"), :item("E"), :item("G")])
      song.append([:whole(riff), :trimmed(riff, 0, 2)])  // C E G C E

      changes = song.set(1, "Eb", :shared)  // Both riffs change.
      for change in changes { Console.print("redraw {change.after.start}..{change.after.end}") }

      song.set(3, "D", :local)  // Only the second riff changes.
      Console.print(song.flatten().join(" "))
    }

It prints:

    redraw 1..2
    redraw 4..5
    C Eb G D Eb

demo/main.stet is a longer example.

## Building and editing
A pattern is a list of *parts*. A part is one item, `:item(x)`, or a placement of another pattern, `:whole(id)` or `:trimmed(id, start, end)`. Items can be of any type, and `arrangement.items(xs)` makes a part of each. The flat sequence is the pattern `arrangement.root`. Ranges leave out their end.

| To | Call |
|-|-|
| Build | `define(parts)`, `append(parts, pattern = root)`, `insert_parts(pattern, index, parts)`, `remove_parts(pattern, start, end)` |
| Read | `size()`, `get(position)`, `slice(start, end, pattern = root)`, `flatten()` |
| Edit an item | `set(position, item, scope)`, `remove(position, scope)`, and `replace`, `insert_before` or `insert_after(position, parts, scope)` |
| Work with a passage | `copy_passage(start, end)`, `replace_passage(start, end, parts, scope)`, `move_passage(start, end, gap)`, `make_pattern(start, end)` |
| Swap one pattern for another | `swap(old_pattern, new_pattern)` |
| Look at the structure | `locate(position)`, `parts_of(pattern)`, `size_of(pattern)`, `all_patterns()`, `pattern_count()` |
| Copy or tidy patterns | `detach(position, depth = none)`, `merge_identical()`, `merge_identical_by(key)`, `discard_unused(keep = [])` |

- **An edit's scope is `:shared` or `:local`.** A shared edit changes the innermost pattern, which holds the item itself, and so every occurrence. A local edit first *detaches* this occurrence, by copying the shared patterns on the path to it.
- **An edit returns a `Change` for each occurrence,** with its range `before` and `after`. To update a view, go through them in order, and replace `before.size()` items at `after.start`.
- **A trim follows its items.** When its pattern grows or shrinks, it keeps the same first and last item, or shows what replaced them.
- **A call that can't be done fails with a `Refusal`, and changes nothing.** For example, `:cycle` means that a pattern would contain itself.
- **An arrangement is a plain value,** so a copy serves for undo. When you go back to one, forget the ids that were made since.
- **Local edits leave copies behind.** `merge_identical` joins the patterns that have the same parts, and `discard_unused` removes those that the root doesn't contain.

## What's proved, and what's only tested
These rules are proved:
- No pattern contains itself, every placed pattern exists, and every trim lies within its pattern.
- Reading gives just the items that the placements spell out, and so do a copied passage's parts. `locate` gives the path to its position, and `all_patterns` lists each pattern once, after those that it places.
- A local edit or a move changes the flat sequence just as you asked, and reports just those ranges. It adds one pattern for the first shared one on its path and one for each below, and alters only those above. A move does that for its cut and for its insertion, and `detach` does it down to its `depth`.
- A shared edit, or a change to a pattern's parts, replaces just what you asked in one pattern. Elsewhere it only moves the ends of trims.
- A held passage starts with the items that were copied, and pastes the items that it has. While it's unplaced, no local edit or move changes it, unless you give it as a part. Holding it again after a merge keeps its items.
- A swap changes just the old pattern's placements, and no pattern's size. It reports exactly the positions that showed the old pattern, and changes no others.
- Detaching, merging, discarding and making a pattern leave the flat sequence as it was. Merging gives each pattern that it removes a successor with the same items, however poor the key. Discarding spares those in `keep`, and returns just the ids that it removed. A pattern that's made of a passage spells out that passage.
- A refused call changes nothing. Apart from shared edits and changes to a pattern's parts, a call is refused for a bad argument, a cycle or a lack of room, and for nothing else.

The proofs are for items of Int, and those about merging are also for a record that holds a float. Your own release proves some of them again for your type. They cover the calls that return, so it isn't proved that no call panics or runs forever. Any index or sum that isn't proved safe is checked at run time.

The rest is only tested, by examples and by random calls against a plain model:
- After a shared edit or a change to a pattern's parts, trims follow their items and the right ranges are reported. Such a call is refused only when it should be.
- Each call fails with the right `Refusal`, and a swap reports each occurrence as one range.
- A passage's calls return and leave just the parts that are described below, and a held passage follows shared edits and swaps.
- A move foresees whether its insertion has room. The insertion checks that again on every call, and would panic rather than stop halfway.
- Detaching leaves nothing on its path shared, and returns the right copies. Merging joins just the identical patterns and keeps the oldest, and discarding finds every unused one.
- Merging keeps items that hold a Map, a Set or a Deque, or that contain themselves.
- A saved arrangement is built again with the same patterns.
- No call visits the repeats that it neither reads nor reports, and merging takes time in step with the patterns if its key tells items apart.

## Other jobs
### Cutting, moving and naming a passage
A *passage* is a flat range. An empty one is a *gap*, anywhere from 0 to the size.

    var song = Arrangement<Text>.new()
    riff = song.define([:item("C"), :item("E"), :item("G")])
    song.append([:whole(riff), :item("A"), :whole(riff)])  // C E G A C E G

    song.replace_passage(1, 3, [], :local)  // C A C E G
    song.move_passage(3, 5, 0)  // E G C A C
    hook = song.make_pattern(0, 2)
    song.append([:whole(hook)])  // E G C A C E G
    song.replace_passage(0, 1, [:item("B"), :item("D")], :shared)  // B D G C A C B D G

These calls work on the passage's *holder*. That's found from the root, by going down into a placement while it shows all of the passage and something more, or both sides of a gap. So replacing exactly one verse replaces its placement, and leaves its pattern alone, even with `:shared`. A placement that's partly covered is trimmed, and isn't copied.
- **`replace_passage`** also cuts and inserts. With `:local`, it detaches down to the holder. A pattern that the new parts place counts as shared, so it's copied, and never refused as a cycle. With `:shared`, a trim shows all the new items if it showed any of the passage, or both sides of the gap. Replacing a gap with no parts does nothing.
- **`move_passage`** is a local cut and a local insertion of the same parts, which stay shared. Its positions are all counted before the move. It returns both changes, or none if nothing would move.
- **`make_pattern`** puts the passage's parts into a new pattern, and places that in their stead, wherever the holder is placed.

### Copying and pasting
The parts that `copy_passage` returns are just numbers, so a later edit can make them show other items. To paste them later, *hold* them, as a pattern that you never place.

    var song = Arrangement<Int>.new()
    riff = song.define(arrangement.items([1, 2, 3]))
    song.append([:whole(riff), :item(4)])  // 1 2 3 4

    var held = song.define(song.copy_passage(1, 4))  // Hold 2 3 4.
    song.replace_passage(1, 3, [], :local)  // 1 4

    successors = song.merge_identical()
    held = song.define(song.parts_of(successors.get(held) else held) else panic("none is lost"))
    song.discard_unused(keep: [held])

    song.replace_passage(2, 2, song.parts_of(held) else panic("it's kept"), :local)  // 1 4 2 3 4

A held passage pastes what it would show by now, had you pasted it at once and left it alone. So it shows shared edits and swaps of the patterns that it places, which count as shared.
- **Ask for its `parts_of` each time that you paste.** If you place it whole, an edit there could change it.
- **Hold it again after every merge,** as above, even if its id remains. It may have become one with a pattern that the song places.
- **Put it in `keep` when you discard,** until you no longer want it.

### Swapping one pattern for another
`swap` turns every placement of one pattern into the same placement of another, even in unused patterns.

    var song = Arrangement<Text>.new()
    riff = song.define([:item("C"), :item("E"), :item("G")])
    other = song.define([:item("D"), :item("F"), :item("B")])
    song.append([:whole(riff), :item("A"), :trimmed(riff, 0, 2)])  // C E G A C E
    song.swap(riff, other)  // D F B A D F

The two must have the same size, neither can be the root, and the new one can't contain the old. Each occurrence that shows any items is reported, even if they stay the same, though swapping a pattern for itself does nothing. The old pattern stays until it's discarded, and its detached copies aren't swapped. Swapping back isn't always an undo, since it also swaps the placements that the new pattern already had.

### Merging items that hold floats or Maps
These need `merge_identical_by(key)`. It takes two items for the same only if they're equal, have equal keys and are written as the same bytes, so 0.0 never stands in for -0.0. A poor key only costs time.

A record of your own needs `import bytes { Bytes }` and a line such as `Cue is Bytes`. That makes it a saved type, so **run `stet accept` before you release** your program.

### Saving
Write out the `number` and the `parts_of` each of `all_patterns()`. To load them, go through them in that order, `append` the root's parts, and `define` each of the others. They get new ids, so keep a map from the saved numbers to those, and use it for each placement. tests/saving.tests does this with JSON.

## Limits, and ways round them
- **A pattern can have up to 2^56 items,** and repeats take no memory until they're read. But `flatten` lists every item, and a shared edit or a swap lists every occurrence. If those don't fit in memory, the program ends, so read a huge sequence with `slice`.
- **Some items can't be merged.** The call doesn't compile if they hold a stored function, and your release refuses it if their bytes leave out a field, as `skip` does. `merge_identical_by` also passes over a pattern with an item that's over 256 levels deep, which is the most that std's `bytes` writes. A case counts as one level, and a record as two. Keep such items in a List of your own, and arrange their indexes.
- **`merge_identical` has no limit on an item's depth,** so millions of levels can overflow the stack, and far fewer in a browser. For such items, use `merge_identical_by`, with a key that doesn't recurse.
- **A claim of your own may not be proved if the items are stored functions,** or records of them, and that stops your release. Put the function in a case, as in `type Cue = rest | fade(fn(F64) -> F64)`. The same goes for a claim about merging bare floats, so put the float in a record.
- **Time grows with the parts and the nesting.** `get` and a local edit search each level, and an edit that changes the size moves the later parts on its path. A passage's calls take no time for the items that its placements spell out. A shared edit or a swap scans every pattern that contains the edited one, and walks down from each trim, so one under 12,000 nested trims took over a second. Merging and discarding scan everything once, and merging compares the patterns whose keys are equal. With a million placements in the root, a local `set` took about 1 µs, and a shared insertion at 1,000 places about 3 ms (test/large.stet).

## Changing the package
Open arrangement.stet first, which says what the other files are for. NOTES.md has the rules that must always hold, and the finer ones that this page leaves out. The gate is `stet prove --thorough`, and then `stet test --thorough --scripts`.

**If you change or prune a proof, run both scripts in slow/,** since the gate can't see an importer's proof fail. slow/prove_every_call.sh proves a program for each kind of item, and slow/release_and_run.sh releases small programs and checks what they print. Each can take ten minutes or more.
