import ./leg { Segment }
import ./samples { AnyLeg, simple_leg, thigh }

fn target_at(forward: target.Offset, down: target.Offset) -> Target {
  Target { forward, down, tolerance: 2.0 }
}

test "a bent leg lands on a nearby target" (method: Method) {
  run = Attempt(method, simple_leg(20, -40), target_at(30.0, 140.0), 20)
  expect run.outcome == :landed
  expect run.outcome_at(run.step_count() - 1) is none
  expect run.outcome_at(run.step_count()) == :landed
  expect run.pose_at(0) == run.start and run.pose_at(999) == run.end
}

test "a leg that starts on the target takes no steps" (method: Method) {
  run = Attempt(method, simple_leg(90, -90), target_at(100.0, 80.0), 20)
  expect run.outcome == :landed and run.step_count() == 0
}

test "a straight knee stalls both methods, and a bend frees them" (method: Method) {
  stuck = Attempt(method, simple_leg(0, 0), target_at(0.0, 150.0), 20)
  expect stuck.outcome == :stalled(:in_line)
  expect stuck.step_count() == (if method == :ccd { 2 } else { 1 })
  expect Attempt(method, simple_leg(20, -40), stuck.target, 20).outcome == :landed
}

test "coordinate descent straightens a knee that's on the line to the target" {
  run = Attempt(:ccd, simple_leg(0, -20), target_at(0.0, 150.0), 20)
  expect run.outcome == :stalled(:in_line) and run.end == simple_leg(0, 0)
}

test "the joints that push against their limits are the ones that are named" (method: Method) {
  too_close = Attempt(method, simple_leg(20, -40), target_at(0.0, 30.0), 60)
  expect too_close.outcome == :stalled(:at_range_ends([1]))

  too_high = Attempt(method, simple_leg(80, -5), target_at(200.0, -60.0), 60)
  expect too_high.outcome == :stalled(:at_range_ends([0, 1]))
}

test "converging isn't landing, if the rounded angles miss" (method: Method) {
  fine = Target { forward: 30.0, down: 140.0, tolerance: 0.1 }
  run = Attempt(method, simple_leg(20, -40), fine, 20)
  expect fine.error(run.end) < 0.1
  expect run.outcome == :stalled(:rounding)
}

test "too little damping twitches at full stretch, and too much runs out of steps" {
  // This knee bends both ways, so no limit stops it from overshooting.
  loose_leg = Leg.from_degrees([thigh, thigh], [20, -40])
  expect Attempt(:dls, loose_leg, target_at(0.0, 230.0), 5).outcome == :stalled(:twitching)

  stub = Segment { length: 8.0, low: -180, high: 180 }
  tiny_leg = Leg.from_degrees([stub, stub], [0, -40])
  expect Attempt(:dls, tiny_leg, target_at(10.0, 0.0), 200).outcome == :out_of_steps
}

test "any attempt is an unbroken chain, and lands just when trigonometry says so" (
  method: Method,
  sample: AnyLeg,
  turns: [i8; 4],
  tolerance: target.Tolerance,
  damping: Damping,
) {
  start = sample.build()
  goal = start.turned(turns[..start.joint_count()].map(turn => Int(turn) * 700)).foot()
  aim = Target { forward: leg.to_mm(goal.x), down: leg.to_mm(goal.y), tolerance }
  run = Attempt(method, start, aim, damping)
  for step, move in run.moves { expect move.to == run.pose_at(step + 1) }

  miss = aim.error(Leg.from_degrees(start.segments, landing.angles_for(run.end)))
  spare = leg.to_float(tolerance) - miss
  expect if run.outcome == :landed { spare > -3e-6 } else { spare < 3e-6 }
}
