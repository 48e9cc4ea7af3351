#!/bin/sh
# Proves a program that makes every call, for each kind of item. An importer proves some of this
# package's claims again for its own type, and a proof that's left to search can fail for just some.
# So this doesn't pass --thorough, and a release has room to spare. Run it from the package's
# folder. Given a word, it tries just the types that have that word.
set -eu

package=$PWD
word=${1:-}
work=$(mktemp -d)
trap 'rm -rf "$work"' EXIT
cd "$work"
stet new user tool empty > /dev/null
cd user
stet add "$package" local/arrangement > /dev/null 2>&1
failures=0

# Takes the declaration of Item, an item, and one more call, such as the one that merges it.
proves() {
  case $1 in *"$word"*) ;; *) return ;; esac
  rm -rf proofs
  cat > src/main.stet <<END
import bytes { Bytes }
import local/arrangement { Arrangement, root }

$1

fn main() {
  var song = Arrangement<Item>.new()
  item: Item = $2
  riff = song.define([:item(item), :item(item)])
  song.append([:whole(riff), :trimmed(riff, 0, 1)])
  song.set(0, item, :local)
  song.insert_before(0, [:item(item)], :shared)
  song.insert_after(0, [:item(item)], :local)
  song.remove(0, :shared)
  song.detach(0)
  song.replace_passage(0, 1, song.copy_passage(0, 2), :local)
  song.move_passage(0, 1, 2)
  _ = song.make_pattern(0, 2)
  song.swap(riff, song.define([:item(item), :item(item)]))
  song.remove_parts(root, 0, 1)
  song.discard_unused()
  $3
  Console.print("{song.flatten().size} {song.slice(0, 1).size}")
}
END
  if stet prove > log.txt 2>&1; then
    echo "ok: $1" | head -n 1
  else
    echo "FAILED: $1" | head -n 1
    tail -n 1 log.txt
    failures=$((failures + 1))
  fi
}

by_key="song.merge_identical_by(_ => 0)"

proves "type Item = Set<Int>" "Set()" "$by_key"
proves "type Item = Deque<Int>" "Deque()" "$by_key"
proves "type Item = Map<Int, Int>" "Map()" "$by_key"
proves "type Item = List<Set<Int>>" "[]" "$by_key"
proves "type Item = Map<Text, Set<Int>>" "Map()" "$by_key"
proves "data Item is Bytes { notes: Set<Int> }" "Item { notes: Set() }" "$by_key"
proves "data Item is Bytes { levels: Map<Int, F64> }" "Item { levels: Map() }" "$by_key"
proves "type Item = dark | lit(Map<Int, F64>)
Item is Bytes" ":dark" "$by_key"
proves "type Item = run(F64) | circuit(List<Item>)
Item is Bytes" ":run(0.4)" "$by_key"
proves "type Item = F64" "0.5" "$by_key"

# The proofs go differently as a program stores one function, several, or one with an argument.
linear="fn linear(time: F64) -> F64 { time }"
squared="fn squared(time: F64) -> F64 { time * time }"

proves "type Item = fn(F64) -> F64  // One function.
$linear" linear ""
proves "type Item = fn(F64) -> F64  // Two functions.
$linear
$squared" linear "song.set(0, squared, :shared)"
proves "type Item = fn(F64) -> F64  // One has an argument.
$linear
fn raised(time: F64, power: i32) -> F64 { time.powi(power) }" linear \
  "song.set(0, raised(_, 3), :shared)"
for fields in "fade: fn(F64) -> F64" "fade: fn(F64) -> F64, channel: Int = 1" \
  "fade: (fn(F64) -> F64)?"; do
  proves "data Item { $fields }
$linear
$squared" "Item { fade: linear }" "song.set(0, Item { fade: squared }, :shared)"
done

[ "$failures" = 0 ]
