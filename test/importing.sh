#!/bin/sh
# Proves programs that import this package, as their releases would. Each has to prove some of the
# package's claims again, for its own type of item.
set -eu

package=$PWD
work=$(mktemp -d)
trap 'rm -rf "$work"' EXIT
cd "$work"
stet new user tool empty > /dev/null
cd user
stet add "$package" local/arrangement > /dev/null

cat > src/main.stet <<'END'
import bytes { Bytes }
import local/arrangement { Arrangement }

data Cue is Bytes { levels: Map<Text, F64> }

fn main() {
  var show = Arrangement<Cue>.new()
  show.append([:whole(show.define([:item(Cue { levels: Map() })]))])
  show.merge_identical_by(cue => cue.levels.size)
}
END
stet prove
