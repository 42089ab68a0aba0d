import ./samples { shin, thigh }

expect export_text([12, -13, 0]) == "12, -13, 0"

test "a servo's number is its zero plus or minus the whole-degree angle, or else just the angle" {
  cases: List<(leg.ServoNumber?, Bool, Int)> = [
    (90, false, 103), (90, true, 77), (13, true, 0), (none, true, 13),
  ]
  for (servo_zero, is_reversed, number) in cases {
    // The angle is rounded first, so that half a degree goes the same way for either direction.
    pose = Leg([Segment { ..thigh, servo_zero, is_reversed }, shin], [12_500, -40_000])
    expect numbers_for(pose) == [number, -40]
  }
}
