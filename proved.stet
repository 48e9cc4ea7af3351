// This file is only here for its proofs, and the package's users can't import it.
import bytes { Bytes }
import ./arrangement { Arrangement, PatternId }

spec fn places(song: Arrangement<Int>, parent: PatternId, child: PatternId) -> Bool {
  song.parts_of(parent) is some(parts) and any part in parts { part.placed() == child }
}

// In any arrangement, a chain of placements never leads back to where it began.
pub proof fn no_pattern_contains_itself(song: Arrangement<Int>, chain: [PatternId]) {
  require chain.size > 1
  require every at in 1..chain.size { places(song, chain[at - 1], chain[at]) }
  claim chain[chain.size - 1] != chain[0]

  prove every at in 1..chain.size { song.rank_of(chain[at]) < song.rank_of(chain[at - 1]) }
}

// In any arrangement, a trim lies within the items that its pattern spells out.
pub proof fn trims_lie_within_their_patterns(song: Arrangement<Int>, id: PatternId, index: Int) {
  claim if song.parts_of(id)?.get(index) is some(:trimmed(inner, start, end)) {
    0 <= start <= end <= song.items_of(inner).size
  }

  if song.parts_of(id)?.get(index) is some(:trimmed(inner, _, _)) {
    prove song.size_of(inner) is not none
  }
}

// A generic method's claims are only proved for the types that something calls it with.
pub fn merge_numbers(edit song: Arrangement<Int>) { song.merge_identical() }

pub data Cue is Bytes { channel: Int, level: F64 }

// This is the poorest key that there is, and some floats are equal without being the same.
pub fn merge_cues(edit show: Arrangement<Cue>) {
  claim identical(show.flat(), (old show).flat())

  show.merge_identical_by(_ => 0)
}
