#!/bin/sh
# Proves a program that makes every call, for each kind of item. An importer proves some of this
# package's claims again for its own type, and a proof that's left to search can fail for just some.
# So this doesn't pass --thorough, and a release has room to spare. Run it from the package's
# folder. Given a word, it tries just the programs whose labels have that word.
. slow/setup.sh

# Takes a label, the declaration of Item, an item, and any more calls, such as one that merges.
proves() {
  check "$1" stet prove <<END
import bytes { Bytes }
import local/arrangement { Arrangement, root }

$2

fn main() {
  var song = Arrangement<Item>.new()
  item: Item = $3
  riff = song.define([:item(item), :item(item)])
  song.append([:whole(riff), :trimmed(riff, 0, 1)])
  song.set(0, item, :local)
  song.insert_before(0, [:item(item)], :shared)
  song.insert_after(0, [:item(item)], :local)
  song.remove(0, :shared)
  song.detach(0)
  song.replace_passage(0, 1, song.copy_passage(0, 2), :local)
  song.replace_passage(0, 1, [:item(item)], :shared)
  song.move_passage(0, 1, 2)
  _ = song.make_pattern(0, 2)
  song.swap(riff, song.define([:item(item), :item(item)]))
  song.remove_parts(root, 0, 1)
  song.discard_unused()
  ${4:-}
  Console.print("{song.flatten().size} {song.slice(0, 1).size}")
}
END
}

by_key="song.merge_identical_by(_ => 0)"

proves "Set<Int>" "type Item = Set<Int>" "Set()" "$by_key"
proves "Deque<Int>" "type Item = Deque<Int>" "Deque()" "$by_key"
proves "Map<Int, Int>" "type Item = Map<Int, Int>" "Map()" "$by_key"
proves "List<Set<Int>>" "type Item = List<Set<Int>>" "[]" "$by_key"
proves "Map<Text, Set<Int>>" "type Item = Map<Text, Set<Int>>" "Map()" "$by_key"
proves "F64" "type Item = F64" "0.5" "$by_key"
proves "a record of a Set" "data Item is Bytes { notes: Set<Int> }" \
  "Item { notes: Set() }" "$by_key"
proves "a record of a Map" "data Item is Bytes { levels: Map<Int, F64> }" \
  "Item { levels: Map() }" "$by_key"
proves "a case that holds a Map" "type Item = dark | lit(Map<Int, F64>)
Item is Bytes" ":dark" "$by_key"
proves "a type that contains itself" "type Item = run(F64) | circuit(List<Item>)
Item is Bytes" ":run(0.4)" "$by_key"

# This one also merges three other kinds of item: one that can be a key, one with its own `==`, and
# one with a float, for which a user can rely on the claim that the flat sequence stays as it was.
proves "four kinds of record in one program" \
  "data Item is Bytes { levels: Map<Text, F64>, tags: Set<Text>, fades: Deque<F64> }
data Note { name: Text, beats: List<Int> }
type Word is Bytes { text: Text }
Word is Equal { fn equals(self, other: Word) -> Bool { @text.size == other.text.size } }
data Level is Bytes { name: Text, level: F64 }

fn merge_levels(edit show: Arrangement<Level>) {
  claim identical(show.flat(), (old show).flat())

  show.merge_identical_by(_ => 0)
}" "Item { levels: Map(), tags: Set(), fades: Deque() }" \
  "song.merge_identical_by(cue => cue.levels.size)
  var tune = Arrangement<Note>.new(), poem = Arrangement<Word>.new()
  var show = Arrangement<Level>.new()
  tune.merge_identical()
  poem.merge_identical_by(word => word.text.size)
  merge_levels(edit show)"

# The proofs go differently as a program stores one function, several, or one with an argument.
linear="fn linear(time: F64) -> F64 { time }"
squared="fn squared(time: F64) -> F64 { time * time }"

proves "one function" "type Item = fn(F64) -> F64
$linear" linear
proves "two functions" "type Item = fn(F64) -> F64
$linear
$squared" linear "song.set(0, squared, :shared)"
proves "a function with an argument" "type Item = fn(F64) -> F64
$linear
fn raised(time: F64, power: i32) -> F64 { time.powi(power) }" linear \
  "song.set(0, raised(_, 3), :shared)"
for fields in "fade: fn(F64) -> F64" "fade: fn(F64) -> F64, channel: Int = 1" \
  "fade: (fn(F64) -> F64)?"; do
  proves "a function in { $fields }" "data Item { $fields }
$linear
$squared" "Item { fade: linear }" "song.set(0, Item { fade: squared }, :shared)"
done

[ "$failures" = 0 ]
