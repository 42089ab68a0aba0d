import ./samples { simple_leg }

const sample = Setup {
  start: simple_leg(90, -40),
  target: Target { forward: 0.0, down: 150.0, tolerance: 2.0 },
  damping: 20,
}

test "a limit pushes the starting angle ahead of it, as far as the other limit and no further" {
  raised = sample.with_low_limit(1, 0)?.start else panic("equal limits were refused")
  expect (raised.segments[1].low, raised.segments[1].high, raised.ticks[1]) == (0, 0, 0)

  lowered = sample.with_high_limit(1, -150)?.start else panic("equal limits were refused")
  expect (lowered.segments[1].low, lowered.ticks[1]) == (-150, -150_000)

  expect sample.with_low_limit(1, 1) is none and sample.with_high_limit(1, -151) is none
}

test "adding a segment and removing it changes nothing" {
  expect sample.with_extra_segment().start.ticks == [90_000, -40_000, 0]
  expect sample.with_extra_segment().without_last_segment() == sample
}

test "a segment is aimed from its own joint, and stops at the nearer limit" {
  // The knee is at (100, 0).
  expect sample.with_segment_aimed(1, Point { x: 100.0, y: 500.0 }).start == simple_leg(90, -90)
  expect sample.with_segment_aimed(1, Point { x: 150.0, y: -10.0 }).start == simple_leg(90, 0)
  expect sample.with_segment_aimed(1, Point { x: 50.0, y: -10.0 }).start == simple_leg(90, -150)
}

test "a target goes to the nearest tenth of a millimeter, and no further than can be typed" {
  moved = sample.with_target_at(Point { x: -12.36, y: 9000.0 })
  expect moved.target == Target { forward: -12.4, down: 5000.0, tolerance: 2.0 }
}
