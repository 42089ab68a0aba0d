import ./samples { AnyLeg, shin, simple_leg, thigh }

expect angles_for(Leg([thigh, shin], [12_499, -12_501])) == [12, -13]

test "a foot on the tolerance's edge lands, and the tolerance is round and not square" {
  // The foot is at (100, 80), which is 3 across and 4 down from this target.
  target = Target { forward: 103.0, down: 84.0, tolerance: 5.0 }
  expect miss(simple_leg(90, -90), target) == 5.0
  expect lands([thigh, shin], [90, -90], target)
  expect not lands([thigh, shin], [90, -90], Target { ..target, tolerance: 4.9 })
}

test "a pose that's on the target can miss once it's rounded" {
  pose = Leg([thigh, shin], [400, 0])
  target = Target { forward: 1.3, down: 180.0, tolerance: 1.0 }
  expect target.error(pose) < 0.1
  expect miss(pose, target).is_near(1.3, 1e-9)
  expect not lands(pose.segments, angles_for(pose), target)
}

test "the table puts the foot within 3 nanometers of where trigonometry does" (
  sample: AnyLeg,
  target: Target,
) {
  pose = sample.build()
  expect miss(pose, target).is_near(target.error(pose), 3e-6)
}
