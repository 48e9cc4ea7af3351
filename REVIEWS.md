# Reviews
The bugs below have since been fixed, and the owner has settled the questions. README.md and NOTES.md say what holds today.

## 2027-01-09, at 587afd8 (after `swap`)
I found one bug, which stops some programs from being released. I found no wrong answer at run time.

### Bug: a program that merges items holding a Set or a Map of Ints can't be released
Add the package to a new tool, as README.md says, and make this its src/main.stet:

    import bytes { Bytes }
    import local/arrangement { Arrangement }

    data Chord is Bytes { notes: Set<Int> }

    fn main() {
      var song = Arrangement<Chord>.new()
      riff = song.define([:item(Chord { notes: Set.of([60, 64, 67]) })])
      song.append([:whole(riff), :whole(riff)])
      song.detach(0)
      merged = song.merge_identical_by(chord => chord.notes.keys().sorted())
      Console.print("{merged.size} {song.pattern_count()}")
    }

**The right answer:** after `stet accept`, `stet release` builds it. SPEC.md asks for a package that others import, in which identical patterns can be merged. README.md sends such items to `merge_identical_by`, and said that a program which merges items holding a Map, a Set or a Deque passes its own `stet prove`. These bytes leave nothing out, and `merge_identical` doesn't take a Set.

**What it did:** `stet run` prints `1 2`, which is right. But `stet release` builds nothing, and `stet prove --thorough` fails at the same claims:

    release: FAILED: 2 claims aren't proved (deps/local.arrangement/splicing.stet:187, deps/local.arrangement/tidying.stet:114).
    deps/local.arrangement/tidying.stet:114: not proved: the step on line 180 isn't proved. The search reached its limit …

It depends on the item's type. I ran `stet prove` on a program that only makes an arrangement and calls `merge_identical_by`:

| Result | Items |
|-|-|
| Fails | `Set<Int>`, `Deque<Int>`, `Map<Int, Int>`, the `Chord` above, a lighting cue `{ levels: Map<Int, F64> }`, and a variant with a `Map<Int, F64>` in one case |
| Passes | `F64`, `F32?`, `List<F64>`, `Set<Text>`, `Deque<F64>`, `Map<Text, F64>`, `{ name: Text, levels: Map<Int, Int> }`, `{ level: F64, tags: Set<Text> }`, and slow/importing.sh's `Cue` |

slow/importing.sh passes, so it doesn't show this.

### For the owner to decide
README.md or NOTES.md names each of these, so I don't count them as bugs. The first two give wrong items with no warning.
- **A copied passage goes stale.** The riff is 1 2 3, and the root is the riff, then 4. Copy 1..4, which is 2 3 4. Insert 0 before position 0, with `:local`, and paste: you get 1 2 4. A user who copies, edits and then pastes can't easily tell that the edit was in the copied pattern. Should copied parts stay valid, or be refused?
- **An id that's kept across an undo names another pattern.** Save a copy, define P as 1 2, go back to the copy, and define 8 9. Placing P then succeeds, and plays 8 9. Should it be refused?
- **An answer that can't fit in memory ends the program,** and any unsaved work with it. `flatten` of 2^50 items, from 51 small patterns, stopped with "ran out of memory". Should it be refused?
- **A variation that quotes the riff can't be swapped in.** With R as 1 2 3, swapping it for R trimmed to 0..2, then 5, is refused as a cycle. This is the open question in NOTES.md.
- **A shared edit under nested trims takes time as the square of their depth.** One `set` took 1.4 s under 10,000 and 24 s under 40,000. No real song is likely to be that deep.

### What I tried
All of it was through programs that import the package, which aren't committed.
- 1.2 million random calls, against a model of my own in Python. I compared whether each was refused, its answer, every pattern's parts and the flat sequence. The inputs had many equal items, empty patterns and trims, ids that were merged away or discarded, and the least and greatest Int. Nothing differed.
- 200,000 shared edits, moves and swaps in random towers of trimmed placements, with up to 2^56 items. The reported ranges always rebuilt the flat sequence, and the slowest call took 3 ms.
- Swapping, merging and other calls with 400,000 patterns, side by side or nested. Each took under a second.
- Fifteen types of item, among them optionals, 0.0 with -0.0, Sets in different orders, a record with its own `==`, and arrangements themselves. They ran correctly, and only the Set kept the program from being proved.
- README.md's three examples, which do as their comments say.

## 2027-01-09, at 42d9ec1 (a second look)
I found three more bugs. None gives a wrong answer or loses data. The code hasn't changed since the review above, so its bug and its questions are still open. Each program below is the src/main.stet of a new tool that has added the package.

### Bug: a program whose item is just a function can't be released, even if it never merges

    import local/arrangement { Arrangement }

    data Cue { fade: fn(F64) -> F64 }

    fn linear(time: F64) -> F64 { time }

    fn main() {
      var show = Arrangement<Cue>.new()
      chase = show.define([:item(Cue { fade: linear })])
      show.append([:whole(chase), :whole(chase)])
      show.set(0, Cue { fade: linear }, :local)
      Console.print("{show.size()}")
    }

**The right answer:** `stet release` builds it. README.md allows "any item type", and only warns of a failed release if you merge.

**What it did:** `stet run` prints `2`, which is right. But `stet release` builds nothing, and `stet prove --thorough` fails too:

    release: FAILED: 4 claims aren't proved (deps/local.arrangement/defining.stet:40, deps/local.arrangement/proofs/paths.stet:284, deps/local.arrangement/spelling.stet:155 and 1 more).

A bare `fn(F64) -> F64` fails in the same way. With a record of just a `fn(Int) -> Int`, calling only `define` is enough. The proof passes if the record has a second field, or if the function is in a List or in one case of a variant.

### Bug: patterns can't be merged if the item's type holds a float and contains itself

    import bytes { Bytes }
    import local/arrangement { Arrangement }

    type Drill = run(F64) | circuit(List<Drill>)
    Drill is Bytes

    fn main() {
      var plan = Arrangement<Drill>.new()
      week = plan.define([:item(:circuit([:run(0.4), :run(0.8)]))])
      plan.append([:whole(week), :whole(week)])
      plan.detach(0)
      Console.print("{plan.merge_identical_by(_ => 0).size}")
    }

**The right answer:** it prints `1`. SPEC.md says that identical patterns can be merged again, and README.md sends items that hold floats to `merge_identical_by`. Its only stated limit on compiling is a line for Bytes, which this has, with nothing left out.

**What it did:** it doesn't compile. The error is at the merge, and advises a call that only the package could make:

    error: refused: This type is recursive, or contains a recursive type, so a value may be nested more deeply than readers allow. Use `bytes.encode_deep_to` …

`merge_identical` refuses the type too, for its float, so there's no way to merge it. The program runs without the merge. A type that contains itself and holds only Ints merges correctly.

### Bug: `discard_unused` takes minutes if `keep` names a long pattern many times
This keeps the patterns that a clipboard places, so that it can still be pasted.

    import local/arrangement { Arrangement }

    fn main() {
      count = 300_000
      var song = Arrangement<Int>.new()
      beat = song.define([:item(1)])
      track = song.define(List.filled(count, :whole(beat)))
      song.append(List.filled_by(count, n => :trimmed(track, n, n + 1)))
      clipboard = song.copy_passage(0, count)
      song.discard_unused(keep: clipboard.filter_map(part => part.placed()))
      Console.print("{song.pattern_count()}")
    }

**The right answer:** it prints `3` in well under a second, as it does with `keep: [track]`, which means the same and takes 0.02 s. README.md gives discarding's cost as a scan of everything, and doesn't ask for distinct ids. test/large.stet edits a larger arrangement of this shape.

**What it did:** after `stet build`, it printed `3` in 191 s. With a count of 10,000 the call took 0.3 s, and with 50,000 it took 4.5 s. So only a very large song would notice.

### What I tried
All of it was through programs that import the package, which aren't committed. Apart from the bugs above, nothing went wrong.
- An importer's `stet prove` with the calls other than merging, for 35 types of item. They included ranged and distinct types, records with a `where`, a claim or their own `==`, arrays, Paths, `()`, and the Sets and Maps that fail when they're merged.
- The same for `merge_identical` with 17 types, and for `merge_identical_by` with 17 records that have a float beside a date, a Decimal, a Uuid or the like.
- 3.6 million random calls, a third of them on a root of close to 2^56 items, where the size limit meets moves and local edits. About 215,000 were refused as too long, and none panicked. I checked each shared edit of an item against an answer worked out from `locate` alone, and that the items beside each reported range hadn't changed. The shared edits included insertions at gaps, under 54 levels of placements.
- 27,000 of those calls in JavaScript and WebAssembly builds, which gave the same changes, refusals and parts as the native one. A web page that edits and undoes passed its test and its proof.
- Ten loops of 200,000 steps, on all three targets, such as recording into a placed pattern, pasting and moving at the end, reading past many empty placements, and small calls after a large arrangement has shrunk. Each took time in step with its length, and under a second natively.
- The package's own `stet release`, and its demo.
