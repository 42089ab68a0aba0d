// All that a person enters, and the ways to change it.
import json { Json }
import ./attempt { Attempt }
import ./leg { Degrees, Leg, Length, Segment, ticks_per_degree }
import ./methods { Damping, Method }
import ./point { Point, shortest_turn }
import ./target { Target }

pub data Setup { start: Leg, target: Target, damping: Damping }
pub Setup is Json

const new_segment = Segment { length: 40.0, low: -60, high: 60 }

pub fn Setup.attempts(self) -> List<Attempt> {
  Method.all.map(method => Attempt(method, @start, @target, @damping))
}

pub fn Setup.with_length(self, joint: Int, length: Length) -> Setup {
  @with_segment(joint, Segment { ..@start.segments[joint], length })
}

// One limit pushes the other ahead of it, so that a new pair can be typed in either order.
pub fn Setup.with_low_limit(self, joint: Int, low: Degrees) -> Setup {
  segment = @start.segments[joint]
  @with_segment(joint, Segment { ..segment, low, high: max(low, segment.high) })
}

pub fn Setup.with_high_limit(self, joint: Int, high: Degrees) -> Setup {
  segment = @start.segments[joint]
  @with_segment(joint, Segment { ..segment, low: min(segment.low, high), high })
}

fn Setup.with_segment(self, joint: Int, segment: Segment) -> Setup {
  var segments = copy @start.segments
  segments[joint] = segment
  Setup { ..self, start: Leg(segments, @start.ticks) }
}

pub fn Setup.with_extra_segment(self) -> Setup {
  Setup { ..self, start: Leg(@start.segments + [new_segment], @start.ticks + [0]) }
}

pub fn Setup.without_last_segment(self) -> Setup {
  count = @start.joint_count() - 1
  Setup { ..self, start: Leg(@start.segments[..count], @start.ticks[..count]) }
}

pub fn Setup.with_start_angle(self, joint: Int, degrees: Int) -> Setup {
  claim result.start.segments == @start.segments

  var ticks = copy @start.ticks
  ticks[joint] = degrees * ticks_per_degree
  Setup { ..self, start: Leg(@start.segments, ticks) }
}

// Bends one joint of the starting pose, so that its segment points as nearly as it can at a place.
pub fn Setup.with_segment_aimed(self, joint: Int, place: Point) -> Setup {
  claim result.start.segments == @start.segments

  turn = (place - @start.points()[joint]).bearing() - @start.bearing(joint)

  // Measuring from the middle of the range sends a place that's outside it to the nearer limit.
  segment = @start.segments[joint]
  middle = F64(segment.low + segment.high) / 2.0
  angle = middle + shortest_turn(@start.degrees(joint) + turn - middle)
  @with_start_angle(joint, leg.nearest_int(angle))
}

pub fn Setup.with_target_at(self, place: Point) -> Setup {
  Setup { ..self, target: @target.moved_to(place) }
}
