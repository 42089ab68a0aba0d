// A leg is a chain of segments that hangs from the hip, each turned by the joint at its top. An
// angle of 0 points the first segment straight down, and lines any other up with the one above it.
// A positive angle turns counterclockwise, which swings a hanging leg forward.
//
// A joint's limits are the minimum and the maximum that were typed. Its servo's travel is the
// angles whose servo numbers are from 0 to 180. Its range is what both allow, and poses go by that.
import json { Json }
import ./point { Point, shortest_turn }
import ./saved_leg { LegV1 }

pub const fewest_segments = 2
pub const most_segments = 4
pub const shortest: Mm = 5.0
pub const longest: Mm = 1000.0
pub const half_turn = 180
pub const highest_servo_number = 180

// Angles are counted in ticks, so that a joint is exactly at its range's end or exactly inside.
pub const ticks_per_degree = 1000

pub type Mm = Decimal(1)
pub type Length = Mm where shortest <= it <= longest
pub type Degrees = Int where -half_turn <= it <= half_turn
pub type ServoNumber = Int where 0 <= it <= highest_servo_number
pub type Fraction = F64 where 0.0 <= it <= 1.0

// `low` and `high` are the limits that were typed for the segment's joint. `servo_zero` is the
// number that puts that joint at 0°, and `is_reversed` says that its servo is mounted backward.
pub data Segment {
  length: Length,
  low: Degrees,
  high: Degrees,
  servo_zero: ServoNumber? = none,
  is_reversed: Bool = false,
} where low <= high and travel(servo_zero, is_reversed).meets(low, high)

pub Segment is Json

// The angles that a servo can turn its joint to.
pub data Travel { lowest: Degrees, highest: Degrees }

// Without a zero there's no telling, so it's taken to be every angle.
pub fn travel(servo_zero: ServoNumber?, is_reversed: Bool) -> Travel {
  zero = servo_zero else return Travel { lowest: -half_turn, highest: half_turn }
  if is_reversed {
    Travel { lowest: zero - highest_servo_number, highest: zero }
  } else {
    Travel { lowest: -zero, highest: highest_servo_number - zero }
  }
}

pub fn Travel.meets(self, low: Degrees, high: Degrees) -> Bool {
  low <= @highest and @lowest <= high
}

pub fn Segment.travel(self) -> Travel { travel(@servo_zero, @is_reversed) }

// The two ends of the joint's range.
pub fn Segment.lowest(self) -> Degrees { max(@low, @travel().lowest) }
pub fn Segment.highest(self) -> Degrees { min(@high, @travel().highest) }

pub fn Segment.is_narrowed(self) -> Bool { @lowest() > @low or @highest() < @high }

pub fn Segment.allows(self, ticks: Int) -> Bool {
  @lowest() * ticks_per_degree <= ticks <= @highest() * ticks_per_degree
}

fn Segment.nearest_allowed(self, ticks: Int) -> Int {
  ticks.clamp(@lowest() * ticks_per_degree, @highest() * ticks_per_degree)
}

// Where a joint ends up if it's sent to an angle.
pub spec fn stopping_place(segment: Segment, ticks: Int) -> Int {
  (low, high) = (segment.lowest() * 1000, segment.highest() * 1000)
  if ticks < low { low } else if ticks > high { high } else { ticks }
}

// A leg in one pose. Every pose that the page draws is a Leg, so none can leave a range.
pub type Leg { pub readonly segments: List<Segment>, pub readonly ticks: List<Int> }
  claim fewest_segments <= @segments.size <= most_segments
  claim @ticks.size == @segments.size
  claim every joint in 0..@segments.size { @segments[joint].allows(@ticks[joint]) }

pub Leg is Json {
  version = 2
  fn upgrade(take old: LegV1) -> Leg { old.opened() }
}

// A joint that's asked to go past an end of its range stops there.
pub fn Leg.new(segments: [Segment], ticks: [Int]) -> Leg {
  require fewest_segments <= segments.size <= most_segments, ticks.size == segments.size
  claim result.segments == segments
  claim every joint in 0..ticks.size {
    if segments[joint].allows(ticks[joint]) { result.ticks[joint] == ticks[joint] }
  }

  claim every joint in 0..ticks.size {
    result.ticks[joint] == stopping_place(segments[joint], ticks[joint])
  }

  Leg {
    segments,
    ticks: List.filled_by(ticks.size, joint => segments[joint].nearest_allowed(ticks[joint])),
  }
}

pub fn Leg.from_degrees(segments: [Segment], angles: [Int]) -> Leg {
  Leg(segments, angles.map(angle => angle * ticks_per_degree))
}

pub fn Leg.joint_count(self) -> Int { @segments.size }

pub fn Leg.degrees(self, joint: Int) -> F64 { to_degrees(@ticks[joint]) }

pub fn Leg.is_at_range_end(self, joint: Int) -> Bool {
  segment = @segments[joint]
  not segment.allows(@ticks[joint] - 1) or not segment.allows(@ticks[joint] + 1)
}

pub spec fn is_turned_by(from: Leg, turns: [Int], to: Leg) -> Bool {
  to.segments == from.segments and turns.size == from.ticks.size and every joint in 0..turns.size {
    to.ticks[joint] == stopping_place(from.segments[joint], from.ticks[joint] + turns[joint])
  }
}

// Turns each joint by a number of ticks, or as far as its range lets it.
pub fn Leg.turned(self, turns: [Int]) -> Leg {
  require turns.size == @joint_count()
  claim result.segments == @segments
  claim is_turned_by(self, turns, result)
  claim every joint in 0..turns.size {
    if turns[joint] == 0 { result.ticks[joint] == @ticks[joint] }
  }

  Leg(@segments, List.filled_by(turns.size, joint => @ticks[joint] + turns[joint]))
}

spec fn is_bent_only_at(joint: Int, from: Leg, to: Leg) -> Bool {
  to.segments == from.segments
    and every kept in 0..from.ticks.size { kept == joint or to.ticks[kept] == from.ticks[kept] }
}

pub fn Leg.with_angle(self, joint: Int, degrees: Int) -> Leg {
  claim is_bent_only_at(joint, self, result)
  claim result.ticks[joint] == stopping_place(@segments[joint], degrees * 1000)

  var ticks = copy @ticks
  ticks[joint] = degrees * ticks_per_degree
  Leg(@segments, ticks)
}

// Bends one joint, so that its segment points as nearly as it can at a place.
pub fn Leg.with_segment_aimed(self, joint: Int, place: Point) -> Leg {
  claim is_bent_only_at(joint, self, result)

  turn = (place - @points()[joint]).bearing() - @bearing(joint)

  // Measuring from the middle of the range sends a place that's outside it to the nearer end.
  segment = @segments[joint]
  middle = F64(segment.lowest() + segment.highest()) / 2.0
  angle = middle + shortest_turn(@degrees(joint) + turn - middle)
  @with_angle(joint, nearest_int(angle))
}

// Whether each joint of a pose is between its angles in two others.
pub spec fn is_between(pose: Leg, one: Leg, other: Leg) -> Bool {
  every joint, ticks in pose.ticks {
    min(one.ticks[joint], other.ticks[joint]) <= ticks <= max(one.ticks[joint], other.ticks[joint])
  }
}

// A pose on the way to another, for the frames between two steps.
pub fn Leg.toward(self, other: Leg, fraction: Fraction) -> Leg {
  proved require other.segments == @segments
  claim result.segments == @segments
  claim is_between(result, self, other)
  claim if fraction == 0.0 { result == self }
  claim if fraction == 1.0 { result == other }

  @turned(
    List.filled_by(@joint_count(), joint => part_of(other.ticks[joint] - @ticks[joint], fraction))
  )
}

fn part_of(turn: Int, fraction: Fraction) -> Int {
  proved require turn.abs() <= 2 * half_turn * ticks_per_degree
  claim min(0, turn) <= result <= max(0, turn)
  claim if fraction == 0.0 { result == 0 }
  claim if fraction == 1.0 { result == turn }

  nearest_int(F64(turn) * fraction)
}

// The way that a joint's segment points.
pub fn Leg.bearing(self, joint: Int) -> F64 { to_degrees(@ticks[..joint + 1].sum()) }

// Where each joint is, and then the foot, in millimeters from the hip.
pub fn Leg.points(self) -> List<Point> {
  var points: List<Point> = [Point {}]
  for joint, segment in @segments {
    points.push(points[joint] + Point.polar(to_float(segment.length), @bearing(joint)))
  }

  points
}

pub fn Leg.foot(self) -> Point { @points()[@joint_count()] }

pub fn to_degrees(ticks: Int) -> F64 { F64(ticks) / F64(ticks_per_degree) }

pub fn to_ticks(degrees: F64) -> Int { nearest_int(degrees * F64(ticks_per_degree)) }

pub fn to_float(distance: Mm) -> F64 { F64(distance.units) / 10.0 }

pub fn to_mm(distance: F64) -> Mm { Mm.units(nearest_int(distance * 10.0)) }

pub fn nearest_int(number: F64) -> Int {
  number.round().to_int() else panic("a number isn't finite")
}
