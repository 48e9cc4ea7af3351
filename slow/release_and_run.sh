#!/bin/sh
# Releases small programs that import this package, and checks what they print. Run it from the
# package's folder. Given a word, it tries just the programs whose labels have that word.
. slow/setup.sh

release_prints() {
  stet accept && stet release && printed=$(out/main) && echo "It printed: $printed" &&
    [ "$printed" = "$1" ]
}

# Takes a label and what the program should print, and reads the program from standard input.
releases() { check "$1" release_prints "$2"; }

# Prints the lines of README.md from one that matches $1 to one that matches $2, as code.
from_readme() { sed -n "/$1/,/$2/s/^    //p" "$package/README.md"; }

releases "README.md's first example" "$(from_readme '^It prints:' '^[a-z#]')" <<END
$(from_readme '^    import local' '^    }')
END

# Takes a label, the declaration of Item, an item and its key. Detaches it and merges it again.
releases_merge() {
  releases "$1" "1 2" <<END
import bytes { Bytes }
import local/arrangement { Arrangement }

$2

fn main() {
  var song = Arrangement<Item>.new()
  riff = song.define([:item($3)])
  song.append([:whole(riff), :whole(riff)])
  song.detach(0)
  merged = song.merge_identical_by($4)
  Console.print("{merged.size} {song.pattern_count()}")
}
END
}

releases_merge "a chord" "data Item is Bytes { notes: Set<Int> }" \
  "Item { notes: Set.of([60, 64, 67]) }" "chord => chord.notes.keys().sorted()"
releases_merge "a lighting cue" "data Item is Bytes { levels: Map<Int, F64> }" \
  "Item { levels: Map.of_pairs([(1, 0.5)]) }" "cue => cue.levels.size"
releases_merge "a drill" "type Item = run(F64) | circuit(List<Item>)
Item is Bytes" ":circuit([:run(0.4), :run(0.8)])" "_ => 0"

for item in "Set<Int>" "Deque<Int>" "Map<Int, Int>"; do
  releases "$item" 0 <<END
import local/arrangement { Arrangement }

fn main() {
  var song = Arrangement<$item>.new()
  Console.print("{song.merge_identical_by(item => item.size).size}")
}
END
done

# Takes a label, the declaration of Item, and an item. Sets the item locally, and never merges.
releases_edit() {
  releases "$1" 2 <<END
import local/arrangement { Arrangement }

$2

fn linear(time: F64) -> F64 { time }

fn main() {
  var show = Arrangement<Item>.new()
  chase = show.define([:item($3)])
  show.append([:whole(chase), :whole(chase)])
  show.set(0, $3, :local)
  Console.print("{show.size()}")
}
END
}

releases_edit "a cue that's just a function" "data Item { fade: fn(F64) -> F64 }" \
  "Item { fade: linear }"
releases_edit "a bare function" "type Item = fn(F64) -> F64" linear

# README.md gives these two ways round.
releases "functions that are merged by their indexes" "1 [0.5, 0.25, 0.5, 0.25]" <<'END'
import local/arrangement { Arrangement }

fn linear(time: F64) -> F64 { time }

fn squared(time: F64) -> F64 { time * time }

fn main() {
  fades: List<fn(F64) -> F64> = [linear, squared]
  var show = Arrangement<Int>.new()
  chase = show.define([:item(0), :item(1)])
  show.append([:whole(chase), :whole(chase)])
  show.detach(0)
  merged = show.merge_identical()
  Console.print("{merged.size} {show.flatten().map(index => fades[index](0.5))}")
}
END

releases "a claim about functions that are in a case" 2 <<'END'
import local/arrangement { Arrangement }

type Cue = rest | fade(fn(F64) -> F64)

fn linear(time: F64) -> F64 { time }

fn cues_of(show: Arrangement<Cue>) -> List<Cue> {
  claim identical(result, show.flat())

  show.flatten()
}

fn main() {
  var show = Arrangement<Cue>.new()
  show.append([:item(:fade(linear)), :item(:rest)])
  Console.print("{cues_of(show).size}")
}
END

is_refused() {
  ! stet prove > refusal.txt 2>&1 && grep "doesn't meet this .proved require" refusal.txt
}

# Merging couldn't tell these items apart if one level were 0.0 and the other -0.0.
check "items whose bytes leave out a field can't be merged" is_refused <<'END'
import bytes { Bytes }
import local/arrangement { Arrangement }

data Cue { channel: Int, level: F64 = 0.0 }
Cue is Bytes { skip level }

fn main() {
  var show = Arrangement<Cue>.new()
  show.merge_identical_by(cue => cue.channel)
}
END

[ "$failures" = 0 ]
