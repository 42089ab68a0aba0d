// All that a person enters, and the ways to change it.
import json { Json }
import ./attempt { Attempt }
import ./leg { Degrees, Leg, Length, Segment, stopping_place, ticks_per_degree }
import ./methods { Damping, Method }
import ./point { Point, shortest_turn }
import ./target { Target }

pub data Setup { start: Leg, target: Target, damping: Damping }
pub Setup is Json

const new_segment = Segment { length: 40.0, low: -60, high: 60 }

pub fn Setup.attempts(self) -> List<Attempt> {
  claim result.size == 2 and result[0].method == :ccd and result[1].method == :dls
  claim every run in result {
    run.start == @start and run.target == @target and run.damping == @damping
  }

  Method.all.map(method => Attempt(method, @start, @target, @damping))
}

// Whether two setups are the same, apart from one joint's segment and starting angle.
spec fn differ_only_at(joint: Int, one: Setup, other: Setup) -> Bool {
  one.target == other.target
    and one.damping == other.damping
    and one.start.joint_count() == other.start.joint_count()
    and every kept in 0..one.start.joint_count() {
      kept == joint
        or (one.start.segments[kept] == other.start.segments[kept]
          and one.start.ticks[kept] == other.start.ticks[kept])
    }
}

pub fn Setup.with_length(self, joint: Int, length: Length) -> Setup {
  claim differ_only_at(joint, self, result)
  claim result.start.segments[joint] == Segment { ..@start.segments[joint], length }
  claim result.start.ticks == @start.ticks

  @with_segment(joint, Segment { ..@start.segments[joint], length })
}

// Returns none for a minimum that's above the joint's maximum.
pub fn Setup.with_low_limit(self, joint: Int, low: Degrees) -> Setup? {
  spec was = @start.segments[joint]
  claim (result is none) == (low > was.high)
  claim if result is some(next) { differ_only_at(joint, self, next) }
  claim if result is some(next) { next.start.segments[joint].high == was.high }
  claim if result is some(next) {
    now = next.start.segments[joint]
    now.low == low
      and now.length == was.length
      and next.start.ticks[joint] == stopping_place(now, @start.ticks[joint])
  }

  segment = @start.segments[joint]
  if low > segment.high { return none }
  @with_segment(joint, Segment { ..segment, low })
}

// Returns none for a maximum that's below the joint's minimum.
pub fn Setup.with_high_limit(self, joint: Int, high: Degrees) -> Setup? {
  spec was = @start.segments[joint]
  claim (result is none) == (high < was.low)
  claim if result is some(next) { differ_only_at(joint, self, next) }
  claim if result is some(next) { next.start.segments[joint].low == was.low }
  claim if result is some(next) {
    now = next.start.segments[joint]
    now.high == high
      and now.length == was.length
      and next.start.ticks[joint] == stopping_place(now, @start.ticks[joint])
  }

  segment = @start.segments[joint]
  if high < segment.low { return none }
  @with_segment(joint, Segment { ..segment, high })
}

fn Setup.with_segment(self, joint: Int, segment: Segment) -> Setup {
  var segments = copy @start.segments
  segments[joint] = segment
  Setup { ..self, start: Leg(segments, @start.ticks) }
}

// Whether two setups are the same, apart from a joint at the end of the longer one's leg.
spec fn has_one_more_joint(longer: Setup, shorter: Setup) -> Bool {
  count = shorter.start.joint_count()
  longer.target == shorter.target
    and longer.damping == shorter.damping
    and longer.start.joint_count() == count + 1
    and longer.start.segments[..count] == shorter.start.segments
    and longer.start.ticks[..count] == shorter.start.ticks
}

pub fn Setup.with_extra_segment(self) -> Setup {
  claim has_one_more_joint(result, self)

  Setup { ..self, start: Leg(@start.segments + [new_segment], @start.ticks + [0]) }
}

pub fn Setup.without_last_segment(self) -> Setup {
  claim has_one_more_joint(self, result)

  count = @start.joint_count() - 1
  Setup { ..self, start: Leg(@start.segments[..count], @start.ticks[..count]) }
}

pub fn Setup.with_start_angle(self, joint: Int, degrees: Int) -> Setup {
  claim result.start.segments == @start.segments
  claim differ_only_at(joint, self, result)
  claim result.start.ticks[joint] == stopping_place(@start.segments[joint], degrees * 1000)

  var ticks = copy @start.ticks
  ticks[joint] = degrees * ticks_per_degree
  Setup { ..self, start: Leg(@start.segments, ticks) }
}

// Bends one joint of the starting pose, so that its segment points as nearly as it can at a place.
pub fn Setup.with_segment_aimed(self, joint: Int, place: Point) -> Setup {
  claim result.start.segments == @start.segments
  claim differ_only_at(joint, self, result)

  turn = (place - @start.points()[joint]).bearing() - @start.bearing(joint)

  // Measuring from the middle of the range sends a place that's outside it to the nearer limit.
  segment = @start.segments[joint]
  middle = F64(segment.low + segment.high) / 2.0
  angle = middle + shortest_turn(@start.degrees(joint) + turn - middle)
  @with_start_angle(joint, leg.nearest_int(angle))
}

pub fn Setup.with_target_at(self, place: Point) -> Setup {
  claim result.start == @start and result.damping == @damping
  claim result.target.tolerance == @target.tolerance

  Setup { ..self, target: @target.moved_to(place) }
}
