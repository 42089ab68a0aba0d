// The four entries that set a joint's range. One that would leave the joint no angle is refused.
import ./leg { Degrees, Segment, ServoNumber, Travel, travel }

pub type RangeEntry =
  | minimum(Degrees)
  | maximum(Degrees)
  | servo_zero(ServoNumber?)
  | reversed(Bool)

// Each case has what's in the way. The travel is what the servo would have if the entry were taken.
pub type Refusal = above_maximum(Degrees) | below_minimum(Degrees) | outside_travel(Travel)

pub fn RangeEntry.applied_to(self, segment: Segment) -> Segment fails Refusal {
  var low = segment.low, high = segment.high
  var servo_zero = segment.servo_zero, is_reversed = segment.is_reversed
  match self {
    :minimum(angle) if angle > high => fail Refusal.above_maximum(high)
    :maximum(angle) if angle < low => fail Refusal.below_minimum(low)
    :minimum(angle) => low = angle
    :maximum(angle) => high = angle
    :servo_zero(number) => servo_zero = number
    :reversed(is_ticked) => is_reversed = is_ticked
  }

  new_travel = travel(servo_zero, is_reversed)
  if not new_travel.meets(low, high) { fail Refusal.outside_travel(new_travel) }
  Segment { length: segment.length, low, high, servo_zero, is_reversed }
}
