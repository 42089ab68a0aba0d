// All that a person enters, and the ways to change it. Footholds are counted from 0 in the code,
// and from 1 on the page.
import json { Json }
import ./leg { Degrees, Leg, Length, Segment, ServoNumber, stopping_place, travel }
import ./methods { Damping }
import ./point { Point }
import ./target { Offset, Target, Tolerance }

pub const most_footholds = 12

// A foothold after the first. Without a starting pose of its own, it follows on from the one
// before.
pub data LaterFoothold { forward: Offset, down: Offset, own_start: Leg? = none }
pub LaterFoothold is Json

fn LaterFoothold.fits(self, first: Leg) -> Bool {
  if @own_start is some(pose) { pose.segments == first.segments } else { true }
}

// `start` and `target` are the first foothold's, and the later ones share its leg and tolerance.
pub data Setup { start: Leg, target: Target, damping: Damping, later: List<LaterFoothold> = [] }
  where later.size < most_footholds and later.all(foothold => foothold.fits(start))

pub Setup is Json { is_saved = true }

const new_segment = Segment { length: 40.0, low: -60, high: 60 }

pub fn Setup.foothold_count(self) -> Size { @later.size + 1 }

pub fn Setup.target_at(self, foothold: Size) -> Target {
  if foothold == 0 { return @target }
  Target { ..@target, forward: @later[foothold - 1].forward, down: @later[foothold - 1].down }
}

pub fn Setup.targets(self) -> List<Target> {
  List.filled_by(@foothold_count(), foothold => @target_at(foothold))
}

// Returns none for a foothold that follows on, which the first never does.
pub fn Setup.own_start(self, foothold: Size) -> Leg? {
  if foothold == 0 { @start } else { @later[foothold - 1].own_start }
}

pub fn Setup.with_tolerance(self, tolerance: Tolerance) -> Setup {
  claim share_leg_and_damping(self, result) and result.foothold_count() == @foothold_count()
  claim every foothold in 0..@foothold_count() {
    result.target_at(foothold) == Target { ..@target_at(foothold), tolerance }
      and result.own_start(foothold) == @own_start(foothold)
  }

  Setup { ..self, target: Target { ..@target, tolerance } }
}

// Changes to the leg

// Whether a change to the leg has left all else alone. Each starting pose keeps its angles as far
// as the ranges let it, and a new joint starts straight.
spec fn is_refitted(from: Setup, to: Setup) -> Bool {
  to.damping == from.damping
    and to.foothold_count() == from.foothold_count()
    and every foothold in 0..from.foothold_count() {
      to.target_at(foothold) == from.target_at(foothold)
        and match (from.own_start(foothold), to.own_start(foothold)) {
          (some(was), some(now)) => keeps_angles(was, now)
          (none, none) => true
          else => false
        }
    }
}

spec fn keeps_angles(was: Leg, now: Leg) -> Bool {
  every joint, segment in now.segments {
    now.ticks[joint] == stopping_place(segment, was.ticks.get(joint) else 0)
  }
}

// Whether two setups are the same, apart from one joint's segment and starting angles.
spec fn differ_only_at(joint: Int, one: Setup, other: Setup) -> Bool {
  is_refitted(one, other)
    and one.target == other.target
    and one.start.joint_count() == other.start.joint_count()
    and every kept in 0..one.start.joint_count() {
      kept == joint
        or (one.start.segments[kept] == other.start.segments[kept]
          and one.start.ticks[kept] == other.start.ticks[kept])
    }
}

pub fn Setup.with_length(self, joint: Int, length: Length) -> Setup {
  claim differ_only_at(joint, self, result)
  claim result.start.segments[joint] == Segment { ..@start.segments[joint], length }
  claim result.start.ticks == @start.ticks

  @with_segment(joint, Segment { ..@start.segments[joint], length })
}

// Whether these settings leave a joint any angle: one within its limits that a number turns it to.
spec fn leaves_an_angle(low: Int, high: Int, servo_zero: ServoNumber?, is_reversed: Bool) -> Bool {
  zero = servo_zero else return low <= high
  (first, last) = if is_reversed { (zero - high, zero - low) } else { (zero + low, zero + high) }
  max(first, 0) <= min(last, 180)
}

// Each of these four returns none for an entry that would leave the joint no angle.
pub fn Setup.with_low_limit(self, joint: Int, low: Degrees) -> Setup? {
  spec was = @start.segments[joint]
  claim (result is not none) == leaves_an_angle(low, was.high, was.servo_zero, was.is_reversed)
  claim if result is some(next) { differ_only_at(joint, self, next) }
  claim if result is some(next) { next.start.segments[joint].high == was.high }
  claim if result is some(next) {
    now = next.start.segments[joint]
    now == Segment { ..was, low }
      and next.start.ticks[joint] == stopping_place(now, @start.ticks[joint])
  }

  segment = @start.segments[joint]
  if low > segment.highest() { return none }
  @with_segment(joint, Segment { ..segment, low })
}

pub fn Setup.with_high_limit(self, joint: Int, high: Degrees) -> Setup? {
  spec was = @start.segments[joint]
  claim (result is not none) == leaves_an_angle(was.low, high, was.servo_zero, was.is_reversed)
  claim if result is some(next) { differ_only_at(joint, self, next) }
  claim if result is some(next) { next.start.segments[joint].low == was.low }
  claim if result is some(next) {
    now = next.start.segments[joint]
    now == Segment { ..was, high }
      and next.start.ticks[joint] == stopping_place(now, @start.ticks[joint])
  }

  segment = @start.segments[joint]
  if high < segment.lowest() { return none }
  @with_segment(joint, Segment { ..segment, high })
}

pub fn Setup.with_servo_zero(self, joint: Int, servo_zero: ServoNumber?) -> Setup? {
  spec was = @start.segments[joint]
  claim (result is not none) == leaves_an_angle(was.low, was.high, servo_zero, was.is_reversed)
  claim if result is some(next) { differ_only_at(joint, self, next) }
  claim if result is some(next) { next.start.segments[joint] == Segment { ..was, servo_zero } }

  segment = @start.segments[joint]
  if not travel(servo_zero, segment.is_reversed).meets(segment.low, segment.high) { return none }
  @with_segment(joint, Segment { ..segment, servo_zero })
}

pub fn Setup.with_reversed(self, joint: Int, is_reversed: Bool) -> Setup? {
  spec was = @start.segments[joint]
  claim (result is not none) == leaves_an_angle(was.low, was.high, was.servo_zero, is_reversed)
  claim if result is some(next) { differ_only_at(joint, self, next) }
  claim if result is some(next) { next.start.segments[joint] == Segment { ..was, is_reversed } }

  segment = @start.segments[joint]
  if not travel(segment.servo_zero, is_reversed).meets(segment.low, segment.high) { return none }
  @with_segment(joint, Segment { ..segment, is_reversed })
}

fn Setup.with_segment(self, joint: Int, segment: Segment) -> Setup {
  var segments = copy @start.segments
  segments[joint] = segment
  @with_segments(segments)
}

fn Setup.with_segments(self, segments: [Segment]) -> Setup {
  claim result.start.segments == segments and is_refitted(self, result)

  later = @later.map(foothold => LaterFoothold {
    ..foothold,
    own_start: foothold.own_start.map(pose => refitted(pose, segments)),
  })

  Setup { ..self, start: refitted(@start, segments), later }
}

fn refitted(pose: Leg, segments: [Segment]) -> Leg {
  Leg(segments, List.filled_by(segments.size, joint => pose.ticks.get(joint) else 0))
}

// Whether two setups are the same, apart from a joint at the end of the longer one's leg.
spec fn has_one_more_joint(longer: Setup, shorter: Setup) -> Bool {
  count = shorter.start.joint_count()
  longer.target == shorter.target
    and longer.damping == shorter.damping
    and longer.start.joint_count() == count + 1
    and longer.start.segments[..count] == shorter.start.segments
    and longer.start.ticks[..count] == shorter.start.ticks
}

pub fn Setup.with_extra_segment(self) -> Setup {
  claim has_one_more_joint(result, self) and is_refitted(self, result)
  claim result.start.segments[@start.joint_count()]
    is Segment { servo_zero: none, is_reversed: false, .. }

  @with_segments(@start.segments + [new_segment])
}

pub fn Setup.without_last_segment(self) -> Setup {
  claim has_one_more_joint(self, result) and is_refitted(self, result)

  @with_segments(@start.segments[..@start.joint_count() - 1])
}

// Changes to a foothold

// Whether a foothold of one setup has the place and the starting pose of one in another.
pub spec fn is_same_foothold(one: Setup, in_one: Size, other: Setup, in_other: Size) -> Bool {
  one.target_at(in_one) == other.target_at(in_other)
    and one.own_start(in_one) == other.own_start(in_other)
}

spec fn share_leg_and_damping(one: Setup, other: Setup) -> Bool {
  one.start.segments == other.start.segments and one.damping == other.damping
}

// Whether two setups are the same, apart from one foothold's place and starting pose.
pub spec fn differ_only_at_foothold(foothold: Size, one: Setup, other: Setup) -> Bool {
  share_leg_and_damping(one, other)
    and one.target.tolerance == other.target.tolerance
    and one.foothold_count() == other.foothold_count()
    and every kept in 0..one.foothold_count() {
      kept == foothold or is_same_foothold(one, kept, other, kept)
    }
}

pub fn Setup.with_place(self, foothold: Size, forward: Offset, down: Offset) -> Setup {
  claim differ_only_at_foothold(foothold, self, result)
  claim result.target_at(foothold) == Target { forward, down, tolerance: @target.tolerance }
  claim result.own_start(foothold) == @own_start(foothold)

  if foothold == 0 {
    return Setup { ..self, target: Target { ..@target, forward, down } }
  }

  @with_later(foothold, LaterFoothold { ..@later[foothold - 1], forward, down })
}

pub fn Setup.with_target_at(self, foothold: Size, place: Point) -> Setup {
  claim differ_only_at_foothold(foothold, self, result)
  claim result.own_start(foothold) == @own_start(foothold)

  moved = @target.moved_to(place)
  @with_place(foothold, moved.forward, moved.down)
}

pub fn Setup.with_start(self, foothold: Size, pose: Leg) -> Setup {
  require pose.segments == @start.segments
  claim differ_only_at_foothold(foothold, self, result)
  claim result.target_at(foothold) == @target_at(foothold) and result.own_start(foothold) == pose

  if foothold == 0 { return Setup { ..self, start: pose } }
  @with_later(foothold, LaterFoothold { ..@later[foothold - 1], own_start: pose })
}

pub fn Setup.following_on(self, foothold: Size) -> Setup {
  require foothold > 0
  claim differ_only_at_foothold(foothold, self, result)
  claim result.target_at(foothold) == @target_at(foothold) and result.own_start(foothold) is none

  @with_later(foothold, LaterFoothold { ..@later[foothold - 1], own_start: none })
}

fn Setup.with_later(self, foothold: Size, changed: LaterFoothold) -> Setup {
  var later = copy @later
  later[foothold - 1] = changed
  Setup { ..self, later }
}

// The new foothold is in the same place, and follows on.
pub fn Setup.with_foothold_after(self, foothold: Size) -> Setup {
  require foothold < @foothold_count() < most_footholds
  claim share_leg_and_damping(self, result) and result.foothold_count() == @foothold_count() + 1
  claim result.target_at(foothold + 1) == @target_at(foothold)
  claim result.own_start(foothold + 1) is none
  claim every kept in 0..@foothold_count() {
    is_same_foothold(self, kept, result, if kept <= foothold { kept } else { kept + 1 })
  }

  place = @target_at(foothold)
  var later = copy @later
  later.insert(foothold, LaterFoothold { forward: place.forward, down: place.down })
  Setup { ..self, later }
}

// If it's the first, the next inherits its starting pose, unless that has its own.
pub fn Setup.without_foothold(self, foothold: Size) -> Setup {
  require foothold < @foothold_count(), @foothold_count() > 1
  claim share_leg_and_damping(self, result) and result.foothold_count() == @foothold_count() - 1
  claim every kept in 0..result.foothold_count() {
    if foothold == 0 and kept == 0 {
      result.target == @target_at(1) and result.start == (@own_start(1) else @start)
    } else {
      is_same_foothold(self, if kept < foothold { kept } else { kept + 1 }, result, kept)
    }
  }

  if foothold == 0 {
    return Setup {
      ..self,
      start: @own_start(1) else @start,
      target: @target_at(1),
      later: @later[1..],
    }
  }

  Setup { ..self, later: @later[..foothold - 1] + @later[foothold..] }
}
