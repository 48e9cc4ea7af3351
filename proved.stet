// This file is only here for its proofs, and the package's users can't import it.
import bytes { Bytes }
import ./arrangement { Arrangement, PatternId }

spec fn places(song: Arrangement<Int>, parent: PatternId, child: PatternId) -> Bool {
  song.parts_of(parent) is some(parts) and any part in parts { part.placed() == child }
}

// In any arrangement, a chain of placements never leads back to where it began.
pub proof fn no_pattern_contains_itself(song: Arrangement<Int>, chain: [PatternId]) {
  require chain.size > 1
  require every at in 1..chain.size { places(song, chain[at - 1], chain[at]) }
  claim chain[chain.size - 1] != chain[0]

  prove every at in 1..chain.size { song.rank_of(chain[at]) < song.rank_of(chain[at - 1]) }
}

// In any arrangement, a trim lies within the items that its pattern spells out.
pub proof fn trims_lie_within_their_patterns(song: Arrangement<Int>, id: PatternId, index: Int) {
  claim if song.parts_of(id)?.get(index) is some(:trimmed(inner, start, end)) {
    0 <= start <= end <= song.items_of(inner).size
  }

  if song.parts_of(id)?.get(index) is some(:trimmed(inner, _, _)) {
    prove song.size_of(inner) is not none
  }
}

// These three hold a passage, paste it, and hold it again after a merge, as README.md does.
pub fn hold(edit song: Arrangement<Int>, start: Int, end: Int) -> PatternId {
  claim if succeeds {
    song.is_held(result) and song.items_of(result) == (old song).flat()[start..end]
  }

  song.define(song.copy_passage(start, end))
}

pub fn paste(edit song: Arrangement<Int>, held: PatternId, gap: Int) {
  spec was = old song

  claim if succeeds {
    song.flat() == was.flat()[..gap] + was.items_of(held) + was.flat()[gap..]
  }

  claim song.spares_held(was, [])

  song.replace_passage(gap, gap, song.parts_of(held) else panic("it's kept"), :local)
}

pub fn merge_and_hold(edit song: Arrangement<Int>, held: PatternId) -> PatternId {
  claim if succeeds and (old song).is_held(held) {
    song.is_held(result) and song.items_of(result) == (old song).items_of(held)
  }

  successors = song.merge_identical()
  song.define(song.parts_of(successors.get(held) else held) else panic("none is lost"))
}

// A generic method's claims are only proved for the types that something calls it with.
pub data Cue is Bytes { channel: Int, level: F64 }

// This is the poorest key that there is, and some floats are equal without being the same.
pub fn merge_cues(edit show: Arrangement<Cue>) {
  claim identical(show.flat(), (old show).flat())

  show.merge_identical_by(_ => 0)
}

// Two Sets can be alike and not identical, so proofs that go through for Int may not for them.
pub fn merge_chords(edit song: Arrangement<Set<Int>>) { song.merge_identical_by(_ => 0) }
