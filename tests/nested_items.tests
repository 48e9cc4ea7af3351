// Merges items whose type holds a float and contains itself.

import arrangement { Arrangement }
import bytes { Bytes }
import random { Rng }

type Drill = run(F64) | circuit(List<Drill>)
Drill is Bytes

type Plan = Arrangement<Drill>

test "a detached circuit of runs is merged again" {
  var plan = Plan.new()
  week = plan.define([:item(:circuit([:run(0.4), :run(0.8)]))])
  plan.append([:whole(week), :whole(week)])
  plan.detach(0)
  expect plan.merge_identical_by(_ => 0).size == 1 and plan.pattern_count() == 2
}

test "circuits that differ only in the sign of a zero aren't merged" {
  var plan = Plan.new()
  for distance in [0.0, -0.0] { _ = plan.define([:item(:circuit([:run(distance)]))]) }
  expect plan.merge_identical_by(_ => 0).is_empty()
}

// Writes out a drill's shape, and the bits of each distance.
fn described(drill: Drill) -> Text {
  match drill {
    :run(distance) => "{distance.bits()}"
    :circuit(drills) => "({drills.map(described).join(" ")})"
  }
}

// There are few distances, so that drills are often equal, and some of those aren't the same.
fn any_drill(edit rng: Rng, depth: Int) -> Drill {
  if depth == 0 or rng.below(3) == 0 { return :run([0.0, -0.0, 0.4, 0.0 / 0.0][rng.below(4)]) }
  :circuit(List.filled_by(rng.below(3), _ => any_drill(edit rng, depth - 1)))
}

test "merging keeps every drill as it was, and one pattern for each that holds no NaN" (seed: u64) {
  var rng = random.new(seed), plan = Plan.new()
  drills = List.filled_by(30, _ => any_drill(edit rng, 3))
  for drill in drills { plan.append([:whole(plan.define([:item(drill)]))]) }

  merged = plan.merge_identical_by(_ => 0)
  expect plan.flatten().map(described) == drills.map(described)
  comparable = drills.filter(drill => drill == drill).map(described)
  expect merged.size == comparable.size - Set.of(comparable).size
}

// Returns a run that's inside this many circuits.
fn nested(depth: Int) -> Drill {
  var drill = Drill.run(0.4)
  for _ in 0..depth {
    var drills = List<Drill>()
    drills.push(take drill)
    drill = :circuit(drills)
  }

  drill
}

test "a pattern whose item is over 256 levels deep is left unmerged, and the rest are merged" {
  // The last is deep enough for `==` to overflow the stack.
  circuits = each(1, 255, 256, 257, 5_000_000)
  var plan = Plan.new()
  for _ in 0..2 {
    rest = plan.define([:item(:run(0.0))])
    plan.append([:whole(plan.define([:whole(rest), :item(nested(circuits))]))])
  }

  expect plan.merge_identical_by(_ => 0).size == if circuits < 256 { 2 } else { 1 }
  expect plan.size() == 4 and plan.locate(0)[2].pattern == plan.locate(2)[2].pattern
}

data Stage is Bytes { level: F64, stages: List<Stage> }

test "a record counts as two levels, so a chain of 128 is the longest that's merged" {
  count = each(128, 129)
  var chain = Stage { level: 0.5, stages: [] }
  for _ in 1..count { chain = Stage { level: 0.5, stages: [chain] } }

  var show = Arrangement<Stage>.new()
  for _ in 0..2 { _ = show.define([:item(chain)]) }
  expect show.merge_identical_by(_ => 0).size == if count == 128 { 1 } else { 0 }
}

test "a key isn't asked for any item of a pattern that holds a NaN or one that's too deep" {
  var plan = Plan.new()
  _ = plan.define([:item(:run(0.4)), :item(each(nested(256), Drill.run(0.0 / 0.0)))])
  expect plan.merge_identical_by(unwanted_key).is_empty()
}

fn unwanted_key(_drill: Drill) -> Int { panic("the key was asked for") }

test "merging isn't slowed by many copies of a pattern that's too deep to compare" {
  var plan = Plan.new()
  drill = nested(256)
  for _ in 0..5000 { _ = plan.define([:item(drill)]) }
  expect plan.merge_identical_by(_ => 0).is_empty()
}
