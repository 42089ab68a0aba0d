import json
import ./samples { simple_leg }

const sample = Setup(simple_leg(90, -40), Target { forward: 0.0, down: 150.0, tolerance: 2.0 }, 20)

test "a limit pushes the starting angle ahead of it, as far as the other limit and no further" {
  raised = sample.with_entry(1, :minimum(0)).first_start()
  expect (raised.segments[1].low, raised.segments[1].high, raised.ticks[1]) == (0, 0, 0)

  lowered = sample.with_entry(1, :maximum(-150)).first_start()
  expect (lowered.segments[1].low, lowered.ticks[1]) == (-150, -150_000)

  expect sample.with_entry(1, :minimum(1)) fails Refusal.above_maximum(0)
  expect sample.with_entry(1, :maximum(-151)) fails Refusal.below_minimum(-150)
}

test "adding a segment and removing it changes nothing" {
  expect sample.with_extra_segment().first_start().ticks == [90_000, -40_000, 0]
  expect sample.with_extra_segment().without_last_segment() == sample
}

test "a segment is aimed from its own joint, and stops at the nearer limit" {
  // The knee is at (100, 0).
  expect sample.first_start().with_segment_aimed(1, Point { x: 100.0, y: 500.0 })
    == simple_leg(90, -90)
  expect sample.first_start().with_segment_aimed(1, Point { x: 150.0, y: -10.0 })
    == simple_leg(90, 0)
  expect sample.first_start().with_segment_aimed(1, Point { x: 50.0, y: -10.0 })
    == simple_leg(90, -150)
}

test "a target goes to the nearest tenth of a millimeter, and no further than can be typed" {
  moved = sample.with_target_at(0, Point { x: -12.36, y: 9000.0 })
  expect moved.target_at(0) == Target { forward: -12.4, down: 5000.0, tolerance: 2.0 }
}

// The second foothold follows on, and the third has its own starting pose.
const three = Setup {
  ..sample,
  footholds: sample.footholds + [
    Foothold { forward: 10.0, down: 140.0 },
    Foothold { forward: 20.0, down: 130.0, own_start: simple_leg(5, -100) },
  ],
}

fn forwards(given: Setup) -> List<Offset> { given.targets().map(aim => aim.forward) }

test "a foothold is added after another, in the same place, and follows on" {
  expect forwards(three.with_foothold_after(0)) == [0.0, 0.0, 10.0, 20.0]
  added = three.with_foothold_after(2)
  expect added.target_at(3) == Target { forward: 20.0, down: 130.0, tolerance: 2.0 }
  expect added.own_start(3) is none and added.without_foothold(3) == three
}

test "a foothold that becomes the first inherits the starting pose, unless it has its own" {
  two = three.without_foothold(0)
  expect forwards(two) == [10.0, 20.0] and two.first_start() == sample.first_start()
  expect two.without_foothold(0).first_start() == simple_leg(5, -100)
}

test "a change to the leg applies to every starting pose" {
  raised = three.with_entry(1, :minimum(-60))
  expect raised.first_start().ticks == [90_000, -40_000] and raised.own_start(1) is none
  expect raised.own_start(2)?.ticks == [5000, -60_000]
  expect three.with_extra_segment().own_start(2)?.ticks == [5000, -100_000, 0]
  expect three.with_extra_segment().without_last_segment() == three
}

test "a saved stride is refused if it has too many footholds, or a pose of another leg" {
  saved = json.encode(three)
  expect json.try_decode<Setup>(saved) == three

  (first, some(rest)) = saved.cut_text(`"later":[`) else panic("no later footholds were saved")
  for (extra, is_read) in [(9, true), (10, false)] {
    padded = first + `"later":[` + `{"forward":1,"down":2},`.repeat(extra) + rest
    expect (json.try_decode<Setup>(padded) is not none) == is_read
  }

  expect json.try_decode<Setup>(first + `"later":[` + rest.replace("-150", "-149")) is none
}

test "a servo's settings reach every starting pose, and outlast a change to its joint" {
  mounted =
    three.with_entry(1, :servo_zero(160)).with_entry(1, :reversed(true)).with_length(1, 70.0)
  limited = mounted.with_entry(1, :minimum(-120)).with_entry(1, :maximum(-5))
  knee = Segment { length: 70.0, low: -120, high: -5, servo_zero: 160, is_reversed: true }
  expect limited.segments == [samples.thigh, knee]
  expect limited.own_start(2)?.segments == limited.segments
}

test "a saved zero of 0 isn't blank, and one that no servo has is refused" {
  given = sample.with_entry(0, :servo_zero(0)).with_entry(1, :reversed(true))
  saved = json.encode(given)
  expect json.try_decode<Setup>(saved) == given and given.with_entry(0, :servo_zero(none)) != given
  for zero in ["-1", "181", "90.5"] {
    expect json.try_decode<Setup>(saved.replace(`"servo_zero":0`, `"servo_zero":` + zero)) is none
  }
}

test "an entry that leaves the servo no angle is refused with the travel that it would have" {
  bent = sample.with_entry(1, :maximum(-10))
  expect bent.with_entry(1, :servo_zero(0)) fails Refusal.outside_travel(leg.Travel {
    lowest: 0,
    highest: 180,
  })

  mounted = sample.with_entry(0, :minimum(10)).with_entry(0, :servo_zero(0))
  expect mounted.with_entry(0, :reversed(true)) fails Refusal.outside_travel(leg.Travel {
    lowest: -180,
    highest: 0,
  })
}
