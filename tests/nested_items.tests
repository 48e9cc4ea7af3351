// Merges items whose type holds a float and contains itself.

import arrangement { Arrangement }
import bytes { Bytes }

type Drill = run(F64) | circuit(List<Drill>)
Drill is Bytes

type Plan = Arrangement<Drill>

test "a detached circuit of runs is merged again" {
  var plan = Plan.new()
  week = plan.define([:item(:circuit([:run(0.4), :run(0.8)]))])
  plan.append([:whole(week), :whole(week)])
  plan.detach(0)
  expect plan.merge_identical_by(_ => 0).size == 1 and plan.pattern_count() == 2
}

test "circuits that differ only in the sign of a zero aren't merged" {
  var plan = Plan.new()
  for distance in [0.0, -0.0] { _ = plan.define([:item(:circuit([:run(distance)]))]) }
  expect plan.merge_identical_by(_ => 0).is_empty()
}
