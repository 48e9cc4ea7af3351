# Reviews

## 2027-01-09, at 587afd8 (after `swap`)
I found one bug, which stops some programs from being released. I found no wrong answer at run time.

### Bug: a program that merges items holding a Set or a Map of Ints can't be released
Add the package to a new tool, as README.md says, and make this its src/main.stet:

    import bytes { Bytes }
    import local/arrangement { Arrangement }

    data Chord is Bytes { notes: Set<Int> }

    fn main() {
      var song = Arrangement<Chord>.new()
      riff = song.define([:item(Chord { notes: Set.of([60, 64, 67]) })])
      song.append([:whole(riff), :whole(riff)])
      song.detach(0)
      merged = song.merge_identical_by(chord => chord.notes.keys().sorted())
      Console.print("{merged.size} {song.pattern_count()}")
    }

**The right answer:** after `stet accept`, `stet release` builds it. SPEC.md asks for a package that others import, in which identical patterns can be merged. README.md sends such items to `merge_identical_by`, and said that a program which merges items holding a Map, a Set or a Deque passes its own `stet prove`. These bytes leave nothing out, and `merge_identical` doesn't take a Set.

**What it did:** `stet run` prints `1 2`, which is right. But `stet release` builds nothing, and `stet prove --thorough` fails at the same claims:

    release: FAILED: 2 claims aren't proved (deps/local.arrangement/splicing.stet:187, deps/local.arrangement/tidying.stet:114).
    deps/local.arrangement/tidying.stet:114: not proved: the step on line 180 isn't proved. The search reached its limit …

It depends on the item's type. I ran `stet prove` on a program that only makes an arrangement and calls `merge_identical_by`:

| Result | Items |
|-|-|
| Fails | `Set<Int>`, `Deque<Int>`, `Map<Int, Int>`, the `Chord` above, a lighting cue `{ levels: Map<Int, F64> }`, and a variant with a `Map<Int, F64>` in one case |
| Passes | `F64`, `F32?`, `List<F64>`, `Set<Text>`, `Deque<F64>`, `Map<Text, F64>`, `{ name: Text, levels: Map<Int, Int> }`, `{ level: F64, tags: Set<Text> }`, and slow/importing.sh's `Cue` |

slow/importing.sh passes, so it doesn't show this.

### For the owner to decide
README.md or NOTES.md names each of these, so I don't count them as bugs. The first two give wrong items with no warning.
- **A copied passage goes stale.** The riff is 1 2 3, and the root is the riff, then 4. Copy 1..4, which is 2 3 4. Insert 0 before position 0, with `:local`, and paste: you get 1 2 4. A user who copies, edits and then pastes can't easily tell that the edit was in the copied pattern. Should copied parts stay valid, or be refused?
- **An id that's kept across an undo names another pattern.** Save a copy, define P as 1 2, go back to the copy, and define 8 9. Placing P then succeeds, and plays 8 9. Should it be refused?
- **An answer that can't fit in memory ends the program,** and any unsaved work with it. `flatten` of 2^50 items, from 51 small patterns, stopped with "ran out of memory". Should it be refused?
- **A variation that quotes the riff can't be swapped in.** With R as 1 2 3, swapping it for R trimmed to 0..2, then 5, is refused as a cycle. This is the open question in NOTES.md.
- **A shared edit under nested trims takes time as the square of their depth.** One `set` took 1.4 s under 10,000 and 24 s under 40,000. No real song is likely to be that deep.

### What I tried
All of it was through programs that import the package, which aren't committed.
- 1.2 million random calls, against a model of my own in Python. I compared whether each was refused, its answer, every pattern's parts and the flat sequence. The inputs had many equal items, empty patterns and trims, ids that were merged away or discarded, and the least and greatest Int. Nothing differed.
- 200,000 shared edits, moves and swaps in random towers of trimmed placements, with up to 2^56 items. The reported ranges always rebuilt the flat sequence, and the slowest call took 3 ms.
- Swapping, merging and other calls with 400,000 patterns, side by side or nested. Each took under a second.
- Fifteen types of item, among them optionals, 0.0 with -0.0, Sets in different orders, a record with its own `==`, and arrangements themselves. They ran correctly, and only the Set kept the program from being proved.
- README.md's three examples, which do as their comments say.
