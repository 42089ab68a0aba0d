import ./samples { AnyLeg, simple_leg }
import ./target { Target }

test "coordinate descent aims the knee first, then the hip, and then the knee again" {
  (pose, goal) = (simple_leg(0, 0), Point { x: -100.0, y: 100.0 })
  expect Method.ccd.propose(pose, goal, 1, 0) == [0, -90_000]
  expect Method.ccd.propose(pose, goal, 1, 1) == [-45_000, 0]
  expect Method.ccd.propose(pose, goal, 1, 2) == [0, -90_000]
}

test "coordinate descent turns the shorter way round" {
  // The shin's bearing is -150°, and the goal's from the knee is 135°.
  expect Method.ccd.propose(simple_leg(0, -150), Point { x: 50.0, y: 50.0 }, 1, 0) == [0, -75_000]
}

test "a joint with the goal on its axle stays as it is" {
  expect Method.ccd.propose(simple_leg(30, -40), Point {}, 1, 1) == [0, 0]
}

test "a step of coordinate descent never takes the foot further off" (
  sample: AnyLeg,
  target: Target,
  step: u8,
) {
  pose = sample.build()
  next = pose.turned(Method.ccd.propose(pose, target.point(), 1, step))
  expect target.error(next) <= target.error(pose) + 1e-6
}

test "damped least squares matches a step that was worked out by hand" {
  // J is [80 80; -100 0] and e is (10, 0). With a λ of 20, the turns are 0.004367 and 0.113537
  // radians.
  expect Method.dls.propose(simple_leg(90, -90), Point { x: 110.0, y: 80.0 }, 20, 0) == [250, 6505]
}

test "a long step of damped least squares is shortened, and keeps its proportions" {
  expect Method.dls.propose(simple_leg(90, -90), Point { x: 900.0, y: 80.0 }, 20, 0)
    == [769, 20_000]
}

test "neither method can see how to shorten a straight leg" (method: Method, step: u8) {
  expect method.propose(simple_leg(0, 0), Point { x: 0.0, y: 150.0 }, 20, step) == [0, 0]
}
