import ./samples { AnyLeg, simple_leg }

test "a level thigh and a square knee put the foot below the knee" {
  expect (simple_leg(90, -90).foot() - Point { x: 100.0, y: 80.0 }).length() < 1e-9
}

test "a joint stops at its limit, and the others still turn" {
  expect simple_leg(80, -10).turned([25_000, -2500]).ticks == [90_000, -12_500]
  expect simple_leg(80, -10).turned([-500, -200_000]).ticks == [79_500, -150_000]
}

test "a frame turns each joint by the same share, and doesn't cut through the gap in its range" {
  wide = Segment { length: 50.0, low: -170, high: 170 }
  from = Leg.from_degrees([wide, wide], [-160, 30])
  to = Leg.from_degrees([wide, wide], [160, 20])
  expect from.toward(to, 0.25).ticks == [-80_000, 27_500]
}

test "neighboring joints are always a segment's length apart" (sample: AnyLeg) {
  posed = sample.build()
  points = posed.points()
  for joint, segment in posed.segments {
    expect (points[joint + 1] - points[joint]).length().is_near(to_float(segment.length), 1e-9)
  }
}

test "a saved pose that breaks a limit isn't read" {
  saved = json.encode(simple_leg(90, -10))
  expect json.try_decode<Leg>(saved) == simple_leg(90, -10)
  expect json.try_decode<Leg>(saved.replace("90000", "90001")) is none
}
