// The numbers that the servos take for a pose's whole-degree angles, and the text that's copied.
import ./landing { angles_for }
import ./leg { Leg, Segment }

// Where a joint goes when its servo is sent a number.
spec fn angle_at(segment: Segment, number: Int) -> Int {
  zero = segment.servo_zero else return number
  (number - zero) * (if segment.is_reversed { -1 } else { 1 })
}

// Whether sending these numbers to a leg's servos puts its joints at these angles.
pub spec fn turns_joints_to(segments: [Segment], numbers: [Int], angles: [Int]) -> Bool {
  numbers.size == segments.size
    and angles.size == segments.size
    and every joint, segment in segments { angle_at(segment, numbers[joint]) == angles[joint] }
}

// The servo numbers for a pose. Every gauge and every Copy button gets them here.
pub fn numbers_for(pose: Leg) -> List<Int> {
  claim turns_joints_to(pose.segments, result, angles_for(pose))
  claim can_take_all(pose.segments, result)
  claim if pose.segments.all(segment => segment.servo_zero is none) { result == angles_for(pose) }

  angles = angles_for(pose)
  List.filled_by(angles.size, joint => number_for(pose.segments[joint], angles[joint]))
}

fn number_for(segment: Segment, angle: Int) -> Int {
  zero = segment.servo_zero else return angle
  if segment.is_reversed { zero - angle } else { zero + angle }
}

// Without a zero there's no telling what a servo can take, so any number passes.
pub spec fn can_take(segment: Segment, number: Int) -> Bool {
  segment.servo_zero is none or 0 <= number <= 180
}

// A joint's range is just the angles within its limits whose numbers its servo can take.
pub proof fn range_is_what_limits_and_servo_allow(segment: Segment, number: Int) {
  spec angle = angle_at(segment, number)
  claim (segment.lowest() <= angle <= segment.highest())
    == (segment.low <= angle <= segment.high and can_take(segment, number))
}

pub spec fn can_take_all(segments: [Segment], numbers: [Int]) -> Bool {
  every joint, segment in segments { can_take(segment, numbers[joint]) }
}

// Whether someone who cuts a text at each ", " and reads the pieces gets just these numbers.
pub spec fn reads_as(text: [u8], numbers: [Int]) -> Bool {
  pieces = text.text_parts(", ")
  pieces.size == numbers.size
    and every joint, piece in pieces { parsed_int(piece) == numbers[joint] }
}

// How servo numbers are copied, with the hip first.
pub fn export_text(numbers: [Int]) -> Text {
  claim if not numbers.is_empty() { reads_as(result, numbers) }

  numbers.map(number => "{number}").join(", ")
}
