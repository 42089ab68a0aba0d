// All that a person enters, and the ways to change it. Footholds are counted from 0 in the code,
// and from 1 on the page.
import json { Json }
import ./leg { Leg, Length, Segment, ServoNumber, stopping_place }
import ./methods { Damping }
import ./point { Point }
import ./range_entry { RangeEntry, Refusal }
import ./saved_setup { SavedSetup }
import ./target { Offset, Target, Tolerance }

pub const most_footholds = 12

// A place for the foot. Without a starting pose of its own, it follows on from the one before.
pub data Foothold { forward: Offset, down: Offset, own_start: Leg? = none }
pub Foothold is Json

pub fn Foothold.fits(self, segments: [Segment]) -> Bool {
  if @own_start is some(pose) { pose.segments == segments } else { true }
}

// `segments` is the leg. The first foothold has none to follow on from, so it has its own pose.
pub data Setup {
  segments: List<Segment>,
  footholds: List<Foothold>,
  tolerance: Tolerance,
  damping: Damping,
}
  where 1 <= footholds.size <= most_footholds
    and footholds[0].own_start is not none
    and footholds.all(foothold => foothold.fits(segments))

pub Setup is StandIn {
  fn stand_in(self) -> SavedSetup { SavedSetup(self) }
  fn from_stand_in(take value: SavedSetup) -> Setup? { value.opened() }
}

const new_segment = Segment { length: 40.0, low: -60, high: 60 }

// A setup with one foothold.
pub fn Setup.new(start: Leg, target: Target, damping: Damping) -> Setup {
  only = Foothold { forward: target.forward, down: target.down, own_start: start }
  Setup { segments: start.segments, footholds: [only], tolerance: target.tolerance, damping }
}

pub fn Setup.joint_count(self) -> Int { @segments.size }
pub fn Setup.foothold_count(self) -> Size { @footholds.size }

pub fn Setup.target_at(self, foothold: Size) -> Target {
  Foothold { forward, down, .. } = @footholds[foothold]
  Target { forward, down, tolerance: @tolerance }
}

pub fn Setup.targets(self) -> List<Target> {
  List.filled_by(@foothold_count(), foothold => @target_at(foothold))
}

// Returns none for a foothold that follows on.
pub fn Setup.own_start(self, foothold: Size) -> Leg? { @footholds[foothold].own_start }

pub fn Setup.first_start(self) -> Leg {
  @own_start(0) else panic("the first foothold has its own starting pose")
}

pub fn Setup.with_tolerance(self, tolerance: Tolerance) -> Setup {
  claim share_leg_and_damping(self, result) and result.foothold_count() == @foothold_count()
  claim every foothold in 0..@foothold_count() {
    result.target_at(foothold) == Target { ..@target_at(foothold), tolerance }
      and result.own_start(foothold) == @own_start(foothold)
  }

  Setup { ..self, tolerance }
}

// Changes to the leg

// Whether a change to the leg has left all else alone. Each starting pose keeps its angles as far
// as the ranges let it, and a new joint starts straight.
spec fn is_refitted(from: Setup, to: Setup) -> Bool {
  to.damping == from.damping
    and to.foothold_count() == from.foothold_count()
    and every foothold in 0..from.foothold_count() {
      to.target_at(foothold) == from.target_at(foothold)
        and match (from.own_start(foothold), to.own_start(foothold)) {
          (some(was), some(now)) => keeps_angles(was, now)
          (none, none) => true
          else => false
        }
    }
}

spec fn keeps_angles(was: Leg, now: Leg) -> Bool {
  every joint, segment in now.segments {
    now.ticks[joint] == stopping_place(segment, was.ticks.get(joint) else 0)
  }
}

// Whether a joint has the same angle in each starting pose of two setups.
spec fn starts_alike(joint: Int, one: Setup, other: Setup) -> Bool {
  every foothold in 0..one.foothold_count() {
    if one.own_start(foothold) is some(pose) {
      other.own_start(foothold) is some(others) and others.ticks[joint] == pose.ticks[joint]
    }
  }
}

// Whether two setups are the same, apart from one joint's segment and starting angles.
spec fn differ_only_at(joint: Int, one: Setup, other: Setup) -> Bool {
  is_refitted(one, other)
    and one.joint_count() == other.joint_count()
    and every kept in 0..one.joint_count() {
      kept == joint
        or (one.segments[kept] == other.segments[kept] and starts_alike(kept, one, other))
    }
}

pub fn Setup.with_length(self, joint: Int, length: Length) -> Setup {
  claim differ_only_at(joint, self, result)
  claim result.segments[joint] == Segment { ..@segments[joint], length }
  claim starts_alike(joint, self, result)

  @with_segment(joint, Segment { ..@segments[joint], length })
}

// Whether these settings leave a joint any angle: one within its limits that a number turns it to.
spec fn leaves_an_angle(low: Int, high: Int, servo_zero: ServoNumber?, is_reversed: Bool) -> Bool {
  zero = servo_zero else return low <= high
  (first, last) = if is_reversed { (zero - high, zero - low) } else { (zero + low, zero + high) }
  max(first, 0) <= min(last, 180)
}

pub fn Setup.with_entry(self, joint: Int, entry: RangeEntry) -> Setup fails Refusal {
  spec was = @segments[joint]
  claim succeeds == match entry {
    :minimum(low) => leaves_an_angle(low, was.high, was.servo_zero, was.is_reversed)
    :maximum(high) => leaves_an_angle(was.low, high, was.servo_zero, was.is_reversed)
    :servo_zero(servo_zero) => leaves_an_angle(was.low, was.high, servo_zero, was.is_reversed)
    :reversed(is_reversed) => leaves_an_angle(was.low, was.high, was.servo_zero, is_reversed)
  }

  claim if succeeds { differ_only_at(joint, self, result) }
  claim if succeeds {
    now = result.segments[joint]
    result.first_start().ticks[joint] == stopping_place(now, @first_start().ticks[joint])
      and match entry {
        :minimum(low) => now == Segment { ..was, low }
        :maximum(high) => now == Segment { ..was, high }
        :servo_zero(servo_zero) => now == Segment { ..was, servo_zero }
        :reversed(is_reversed) => now == Segment { ..was, is_reversed }
      }
  }

  @with_segment(joint, entry.applied_to(@segments[joint]))
}

fn Setup.with_segment(self, joint: Int, segment: Segment) -> Setup {
  var segments = copy @segments
  segments[joint] = segment
  @with_segments(segments)
}

fn Setup.with_segments(self, segments: [Segment]) -> Setup {
  claim result.segments == segments and is_refitted(self, result)

  footholds = @footholds.map(foothold => Foothold {
    ..foothold,
    own_start: foothold.own_start.map(pose => refitted(pose, segments)),
  })

  Setup { ..self, segments, footholds }
}

fn refitted(pose: Leg, segments: [Segment]) -> Leg {
  Leg(segments, List.filled_by(segments.size, joint => pose.ticks.get(joint) else 0))
}

// Whether the longer setup's leg is the shorter one's, in the same poses, with a joint at its end.
spec fn has_one_more_joint(longer: Setup, shorter: Setup) -> Bool {
  count = shorter.joint_count()
  longer.joint_count() == count + 1
    and longer.segments[..count] == shorter.segments
    and every joint in 0..count { starts_alike(joint, shorter, longer) }
}

pub fn Setup.with_extra_segment(self) -> Setup {
  claim has_one_more_joint(result, self) and is_refitted(self, result)
  claim result.segments[@joint_count()] is Segment { servo_zero: none, is_reversed: false, .. }

  @with_segments(@segments + [new_segment])
}

pub fn Setup.without_last_segment(self) -> Setup {
  claim has_one_more_joint(self, result) and is_refitted(self, result)

  @with_segments(@segments[..@joint_count() - 1])
}

// Changes to a foothold

// Whether a foothold of one setup has the place and the starting pose of one in another.
pub spec fn is_same_foothold(one: Setup, in_one: Size, other: Setup, in_other: Size) -> Bool {
  one.target_at(in_one) == other.target_at(in_other)
    and one.own_start(in_one) == other.own_start(in_other)
}

spec fn share_leg_and_damping(one: Setup, other: Setup) -> Bool {
  one.segments == other.segments and one.damping == other.damping
}

// Whether two setups are the same, apart from one foothold's place and starting pose.
pub spec fn differ_only_at_foothold(foothold: Size, one: Setup, other: Setup) -> Bool {
  share_leg_and_damping(one, other)
    and one.tolerance == other.tolerance
    and one.foothold_count() == other.foothold_count()
    and every kept in 0..one.foothold_count() {
      kept == foothold or is_same_foothold(one, kept, other, kept)
    }
}

pub fn Setup.with_place(self, foothold: Size, forward: Offset, down: Offset) -> Setup {
  claim differ_only_at_foothold(foothold, self, result)
  claim result.target_at(foothold) == Target { forward, down, tolerance: @tolerance }
  claim result.own_start(foothold) == @own_start(foothold)

  @with_foothold(foothold, Foothold { ..@footholds[foothold], forward, down })
}

pub fn Setup.with_target_at(self, foothold: Size, place: Point) -> Setup {
  claim differ_only_at_foothold(foothold, self, result)
  claim result.own_start(foothold) == @own_start(foothold)

  moved = @target_at(foothold).moved_to(place)
  @with_place(foothold, moved.forward, moved.down)
}

pub fn Setup.with_start(self, foothold: Size, pose: Leg) -> Setup {
  require pose.segments == @segments
  claim differ_only_at_foothold(foothold, self, result)
  claim result.target_at(foothold) == @target_at(foothold) and result.own_start(foothold) == pose

  @with_foothold(foothold, Foothold { ..@footholds[foothold], own_start: pose })
}

pub fn Setup.following_on(self, foothold: Size) -> Setup {
  require foothold > 0
  claim differ_only_at_foothold(foothold, self, result)
  claim result.target_at(foothold) == @target_at(foothold) and result.own_start(foothold) is none

  @with_foothold(foothold, Foothold { ..@footholds[foothold], own_start: none })
}

fn Setup.with_foothold(self, foothold: Size, changed: Foothold) -> Setup {
  var footholds = copy @footholds
  footholds[foothold] = changed
  Setup { ..self, footholds }
}

// The new foothold is in the same place, and follows on.
pub fn Setup.with_foothold_after(self, foothold: Size) -> Setup {
  require foothold < @foothold_count() < most_footholds
  claim share_leg_and_damping(self, result) and result.foothold_count() == @foothold_count() + 1
  claim result.target_at(foothold + 1) == @target_at(foothold)
  claim result.own_start(foothold + 1) is none
  claim every kept in 0..@foothold_count() {
    is_same_foothold(self, kept, result, if kept <= foothold { kept } else { kept + 1 })
  }

  var footholds = copy @footholds
  footholds.insert(foothold + 1, Foothold { ..@footholds[foothold], own_start: none })
  Setup { ..self, footholds }
}

// If it's the first, the next inherits its starting pose, unless that has its own.
pub fn Setup.without_foothold(self, foothold: Size) -> Setup {
  require foothold < @foothold_count(), @foothold_count() > 1
  claim share_leg_and_damping(self, result) and result.foothold_count() == @foothold_count() - 1
  claim every kept in 0..result.foothold_count() {
    if foothold == 0 and kept == 0 {
      result.target_at(0) == @target_at(1)
        and result.first_start() == (@own_start(1) else @first_start())
    } else {
      is_same_foothold(self, if kept < foothold { kept } else { kept + 1 }, result, kept)
    }
  }

  var footholds = copy @footholds
  removed = footholds.remove(foothold)
  if footholds[0].own_start is none { footholds[0].own_start = removed.own_start }
  Setup { ..self, footholds }
}
