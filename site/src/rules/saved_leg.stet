// A leg as it was saved while only the typed limits held its joints, and how that opens now.
import json { Json }
import ./leg {
  Degrees, Leg, Length, Segment, ServoNumber, fewest_segments, most_segments, ticks_per_degree,
  travel,
}

pub type LegV1 { segments: List<SegmentV1>, ticks: List<Int> }
  claim fewest_segments <= @segments.size <= most_segments
  claim @ticks.size == @segments.size
  claim every joint in 0..@segments.size { @segments[joint].allows(@ticks[joint]) }

pub LegV1 is Json

data SegmentV1 {
  length: Length,
  low: Degrees,
  high: Degrees,
  servo_zero: ServoNumber? = none,
  is_reversed: Bool = false,
} where low <= high

pub SegmentV1 is Json

fn SegmentV1.allows(self, ticks: Int) -> Bool {
  @low * ticks_per_degree <= ticks <= @high * ticks_per_degree
}

// A starting angle that's outside its joint's range moves inside it.
pub fn LegV1.opened(self) -> Leg { Leg(@segments.map(upgraded), @ticks) }

// A zero that would leave its joint no angle opens blank.
fn upgraded(saved: SegmentV1) -> Segment {
  SegmentV1 { length, low, high, servo_zero, is_reversed } = saved
  has_angle = travel(servo_zero, is_reversed).meets(low, high)
  Segment { length, low, high, servo_zero: if has_angle { servo_zero } else { none }, is_reversed }
}
