// A sequence that's assembled from placements of reusable patterns, as a song is from its verses
// and choruses, and is read as one flat sequence.
//
// Patterns may be nested to any depth, so nothing in this package recurses.
//
// Start here, with the types and the rules that every arrangement keeps. Then read pattern.stet,
// which stores one pattern, and reading.stet. The other calls are in the parts that are listed
// below. Whatever is only there for the proofs is in proofs/, apart from the laws in proved.stet,
// and the terms that stand beside the calls whose claims use them.

pub module

import bytes { Anywhere, Bytes }
import ./links { Links }
import ./pattern { Pattern, Patterns, Refit, Splice }
import ./ripple {
  Ripple, Source, Span, are_apart, are_in_place, drift_after, images_stay_inside, is_reported,
  lie_in_place, recording_adds_touches,
}
import ./proofs/copying {
  copy_keeps_ranks, copy_keeps_sizes, copy_moves_one_placement, copy_reads_alike, is_copied,
}
import ./proofs/counterparts {
  has_counterparts, is_counterpart, others_read_alike, parts_read_alike, the_rest_read_alike,
}
import ./proofs/joining {
  just_the_middle, replaced_with_leftovers, spelled_alone, spelled_in_three, spelled_in_turn,
  spelled_up_to,
}
import ./proofs/merges {
  adds_successor, are_waiting, is_exact, is_partly_merged, merge_loses_nothing, merges_one_more,
  places_only_kept,
}
import ./proofs/nesting {
  Ranks, can_be_placed, contains, is_only_placed_by, is_path, is_ranked, is_same_off_path,
  is_unplaced, is_unshared, placed_at, placements, placements_in,
}
import ./proofs/paths {
  holder_places_nothing_above, is_edited_along, is_grown, is_on, is_ready_to_edit, is_same_step,
  leads_down, leads_to, leads_to_splice, local_edit_keeps_sizes, local_edit_replaces_the_items,
  local_edit_spares_others, offset_below, path_has_the_items, shows_all,
}
import ./proofs/sizes {
  are_in_order, are_measured, can_splice, growth_at, growth_before, growth_of, has_size,
  is_measured, is_refitted, is_spliced, offset_in, offsets_rise, part_has_its_size, removed_by,
  shift_at, size_in, still_measured, will_have_size,
}
import ./proofs/spelling {
  added_by, is_replaced, items_are_spelled, items_in, offset_is_right, part_items, puts_in,
  range_in_part, size_is_right, spelled, split_at_part, split_at_parts,
}
import ./proofs/swaps {
  are_swapped, is_in_occurrence, is_swapped, swap_keeps_sizes, swap_moves_placements,
  swap_spares_the_rest,
}

// Building and reading.
part ranges, reading, defining

// Shared edits. ripple.stet follows one up through the patterns that links.stet finds.
part splicing, planning

// Local edits.
part detaching, editing_locally

// The calls that edit an item or a passage, with either scope.
part editing, passages, editing_passages, moving

// The calls that rearrange the patterns themselves.
part regrouping, swapping, merging, discarding

part proofs/expanding, proofs/refitting, proofs/cutting, proofs/splices, proofs/regroups
part proofs/finding

// Names a pattern. An id is never used for a second pattern, but nothing ties it to one
// arrangement, so use it only with the one that it came from, or with later copies of that one.
pub type PatternId { pub readonly number: Int }

// The pattern whose items are the flat sequence. Every arrangement has it.
pub const root: PatternId = PatternId { number: 0 }

// A pattern is a list of parts. A part is one item, or a placement of another pattern.
// `:trimmed(id, start, end)` shows that pattern's items from `start` up to, but not including,
// `end`.
pub type Part<T: Owned> = item(T) | whole(PatternId) | trimmed(PatternId, Int, Int)

// Why a call was refused. A call that's refused changes nothing.
pub type Refusal =
  | unknown_pattern(PatternId)
  | no_such_position(Int)
  | no_such_range(Range)
  | bad_trim(PatternId, Range)
  | cycle(PatternId)
  | root_placed
  | too_long
  | gap_in_passage(Int)
  | empty_passage
  | root_swapped
  | different_sizes(Int, Int)

Refusal is Shown {
  fn text(self) -> Text {
    match self {
      :unknown_pattern(id) => "there's no pattern {id.number}"
      :no_such_position(position) => "there's no item at position {position}"
      :no_such_range(range) => "there's no range from {range.start} to {range.end}"
      :bad_trim(id, range) => "pattern {id.number} has no range from {range.start} to {range.end}"
      :cycle(id) => "pattern {id.number} would contain itself"
      :root_placed => "the root can't be placed in a pattern"
      :too_long => "a pattern can't have more than 2^56 items"
      :gap_in_passage(gap) => "the gap {gap} is inside the passage that's being moved"
      :empty_passage => "a pattern can't be made of an empty passage"
      :root_swapped => "the root can't be swapped with another pattern"
      :different_sizes(old_size, new_size) =>
        "a pattern of size {old_size} can't be swapped for one of size {new_size}"
    }
  }
}

pub type Arrangement<T: Owned + Copy> {
  patterns: Patterns<T>,
  links: Links,
  next_number: Int,
  ranks: ProofOnly<Ranks>,
}
  claim @patterns.has(root)
  claim every id, _ in @patterns { id.number < @next_number }
  claim @links.is_index_of(@patterns)
  // No pattern contains itself, as proved.stet spells out.
  claim is_ranked(@patterns, @ranks)
  // Each pattern's ends agree with its parts, and each trim lies within its pattern.
  claim are_measured(@patterns)

// Returns an arrangement that has only an empty root.
pub fn Arrangement.new() -> Arrangement<T> {
  var patterns = Map<PatternId, Pattern<T>>()
  patterns[root] = Pattern.empty()
  Arrangement { patterns, links: Links.new(), next_number: 1, ranks: proof_only(:level) }
}

internal spec fn Arrangement.rank_of(self, id: PatternId) -> Int { @ranks.of(id) }

// Returns a part for each item.
pub fn items<T: Owned + Copy>(values: [T]) -> List<Part<T>> { values.map(value => :item(value)) }

// Returns the pattern that this part places, or none if it's an item.
pub fn Part.placed(self) -> PatternId? {
  match self {
    :item(_) => none
    :whole(id) | :trimmed(id, _, _) => id
  }
}

// Returns the same placement of another pattern. An item stays as it is.
internal fn Part.placing<T: Owned + Copy>(self, id: PatternId) -> Part<T> {
  match self {
    :item(_) => self
    :whole(_) => :whole(id)
    :trimmed(_, start, end) => :trimmed(id, start, end)
  }
}

// Returns how many items are trimmed from the front of the pattern that this part places.
internal fn Part.skipped(self) -> Int {
  if self is :trimmed(_, start, _) { start } else { 0 }
}
