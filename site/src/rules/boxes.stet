// A box is a set of whole-degree poses, given by a span of angles for each joint.
import ./landing { carry, down_axis, forward_axis, gap, is_within_tolerance }
import ./leg { Degrees, Segment }
import ./sines
import ./target { Target }

pub data Span { low: Degrees, high: Degrees } where low <= high

pub fn Span.middle(self) -> Int { (@low + @high).floor_div(2) }
fn Span.radius(self) -> Int { @high - @middle() }

pub spec fn is_in_box(box: [Span], angles: [Int]) -> Bool {
  angles.size == box.size
    and every joint in 0..box.size { box[joint].low <= angles[joint] <= box[joint].high }
}

pub fn with_span(box: [Span], joint: Int, low: Degrees, high: Degrees) -> List<Span> {
  var changed: List<Span> = box
  changed[joint] = Span { low, high }
  changed
}

// The joint whose span moves the foot furthest, or none if the box is down to a single pose.
pub fn joint_to_cut(segments: [Segment], box: [Span]) -> Int? {
  require box.size == segments.size
  claim if result is some(joint) {
    0 <= joint < box.size and box[joint].low < box[joint].high
  } else {
    every span in box { span.low == span.high }
  }

  var best: Int? = none, widest_sweep = 0, length_below = 0
  for joint, span in reverse box {
    length_below += segments[joint].length.units
    sweep = (span.high - span.low) * length_below
    if span.low < span.high and (best is none or sweep > widest_sweep) {
      (best, widest_sweep) = (joint, sweep)
    }
  }

  best
}

// The furthest that the foot can be, along either axis, from where the box's middle pose puts it.
pub fn most_drift(segments: [Segment], box: [Span]) -> Int {
  require box.size == segments.size
  claim result == drift(segments, box, 0, 0)

  var spread = 0, total = 0
  for joint, segment in segments {
    spread += box[joint].radius()
    total += segment.length.units * (sines.steepest * spread)
  }

  total
}

// The same for the segments from `joint` on, if the one above may be `spread` degrees off.
spec fn drift(segments: [Segment], box: [Span], joint: Int, spread: Int) -> Int {
  if joint < 0 or joint >= segments.size or joint >= box.size { return 0 }
  wider = spread + box[joint].radius()
  segments[joint].length.units * (sines.steepest * wider) + drift(segments, box, joint + 1, wider)
}

spec fn is_middle(box: [Span], angles: [Int]) -> Bool {
  angles.size == box.size and every joint in 0..box.size { angles[joint] == box[joint].middle() }
}

// No pose in a box carries the foot further than `drift` from where the middle pose does.
proof fn stays_near_middle(
  segments: [Segment],
  box: [Span],
  middle: [Int],
  angles: [Int],
  joint: Int,
  middle_bearing: Int,
  bearing: Int,
  spread: Int,
) {
  require box.size == segments.size, is_middle(box, middle), is_in_box(box, angles)
  require 0 <= joint <= box.size, -spread <= bearing - middle_bearing <= spread

  spec moved =
    carry(segments, angles, joint, bearing) - carry(segments, middle, joint, middle_bearing)
  claim -drift(segments, box, joint, spread) <= moved <= drift(segments, box, joint, spread)

  if joint < box.size {
    (from, to) = (middle_bearing + middle[joint], bearing + angles[joint])
    wider = spread + box[joint].radius()
    sines.changes_slowly(min(from, to), max(from, to) - min(from, to))
    stays_near_middle(segments, box, middle, angles, joint + 1, from, to, wider)
  }
}

// So if the middle pose misses by more than that, the whole box misses.
pub proof fn far_box_misses(
  segments: [Segment],
  target: Target,
  box: [Span],
  middle: [Int],
  angles: [Int],
) {
  spec margin = landing.tolerance_grains(target) + drift(segments, box, 0, 0)
  spec across = gap(segments, middle, target, forward_axis)
  spec down = gap(segments, middle, target, down_axis)

  require box.size == segments.size, is_middle(box, middle)
  require not (-margin <= across <= margin and -margin <= down <= margin)

  claim not (is_in_box(box, angles) and is_within_tolerance(segments, angles, target))

  if is_in_box(box, angles) {
    stays_near_middle(segments, box, middle, angles, 0, forward_axis, forward_axis, 0)
    stays_near_middle(segments, box, middle, angles, 0, down_axis, down_axis, 0)
    landing.circle_fits_in_square(
      gap(segments, angles, target, forward_axis),
      gap(segments, angles, target, down_axis),
      landing.tolerance_grains(target),
    )
  }
}
