import ./attempt { Outcome }
import ./search
import ./stride

fn outcomes(example: Example) -> List<Outcome> {
  stride.for_each_method(example.setup()).flat_map(plan => plan.attempts.map(run => run.outcome))
}

test "each example ends as its title says" {
  expect outcomes(:easy_step) == [:landed, :landed]
  expect outcomes(:straight_knee) == [:stalled(:in_line), :stalled(:in_line)]
  expect outcomes(:against_limits)
    == [:stalled(:at_range_ends([1, 2])), :stalled(:at_range_ends([0, 1, 2]))]
  expect outcomes(:lost_in_rounding) == [:stalled(:rounding), :stalled(:rounding)]
  expect outcomes(:twitching) == [:stalled(:in_line), :stalled(:twitching)]
}

test "only the twitching leg's target is really out of reach" (example: Example) {
  given = example.setup()
  finding = search.find_pose(given.segments, given.target_at(0))
  expect if example == :twitching { finding == :unreachable } else { finding is :reachable(_) }
}
