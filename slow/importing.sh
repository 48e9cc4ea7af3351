#!/bin/sh
# Proves programs that import this package, as their releases would. Each has to prove some of the
# package's claims again, for its own type of item. Run it from the package's folder.
set -eu

package=$PWD
work=$(mktemp -d)
trap 'rm -rf "$work"' EXIT
cd "$work"
stet new user tool empty > /dev/null
cd user
stet add "$package" local/arrangement > /dev/null

# Every call can be used with each kind of item that README.md allows.
cat > src/main.stet <<'END'
import bytes { Bytes }
import local/arrangement { Arrangement, root }

data Note { name: Text, beats: List<Int> }
data Level is Bytes { name: Text, level: F64 }
data Cue is Bytes { levels: Map<Text, F64>, tags: Set<Text>, fades: Deque<F64> }
type Word is Bytes { text: Text }
Word is Equal { fn equals(self, other: Word) -> Bool { @text.size == other.text.size } }

fn revise<T: Owned + Copy>(edit song: Arrangement<T>, item: T) {
  riff = song.define([:item(item), :item(item)])
  song.append([:whole(riff), :trimmed(riff, 0, 1)])
  song.set(0, item, :local)
  song.insert_before(0, [:item(item)], :shared)
  song.insert_after(0, [:item(item)], :local)
  song.remove(0, :shared)
  song.detach(0)
  song.replace_passage(0, 1, song.copy_passage(0, 2), :local)
  song.replace_passage(0, 1, [:item(item)], :shared)
  song.move_passage(0, 1, 2)
  _ = song.make_pattern(0, 2)
  song.swap(riff, song.define([:item(item), :item(item)]))
  song.remove_parts(root, 0, 1)
  song.discard_unused()
  Console.print("{song.flatten().size} {song.slice(0, 1).size}")
}

// For floats, a user can also rely on the claim that merging leaves the flat sequence as it was.
fn merge_levels(edit show: Arrangement<Level>) {
  claim identical(show.flat(), (old show).flat())

  show.merge_identical_by(_ => 0)
}

fn main() {
  var song = Arrangement<Note>.new(), show = Arrangement<Cue>.new()
  var poem = Arrangement<Word>.new(), levels = Arrangement<Level>.new()
  revise(edit show, Cue { levels: Map(), tags: Set(), fades: Deque() })
  song.merge_identical()
  show.merge_identical_by(cue => cue.levels.size)
  poem.merge_identical_by(word => word.text.size)
  merge_levels(edit levels)
}
END
stet prove

# Merging couldn't tell these items apart if one level were 0.0 and the other -0.0.
cat > src/main.stet <<'END'
import bytes { Bytes }
import local/arrangement { Arrangement }

data Cue { channel: Int, level: F64 = 0.0 }
Cue is Bytes { skip level }

fn main() {
  var show = Arrangement<Cue>.new()
  show.merge_identical_by(cue => cue.channel)
}
END
if stet prove > refusal.txt 2>&1; then
  echo "A program that merges items whose bytes leave out a field was proved."
  exit 1
fi
grep "doesn't meet this .proved require" refusal.txt
