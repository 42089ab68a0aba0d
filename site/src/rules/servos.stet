// The whole-degree angles that are exported, and where they really put the foot. Only this module
// says whether a pose lands.
import ./leg { Leg, Segment, ticks_per_degree }
import ./point { Point }
import ./sines { sine }
import ./target { Target }

// A place is counted in grains, which are tenths of a millimeter times a sine from the table.
const grains_per_mm = 10 * sines.one

// A cosine is the sine of a quarter turn more, so each axis is the bearing that its sum starts at.
pub const forward_axis = 0
pub const down_axis = 90

pub spec fn are_within_limits(segments: [Segment], angles: [Int]) -> Bool {
  angles.size == segments.size and every joint in 0..angles.size {
    segments[joint].low <= angles[joint] <= segments[joint].high
  }
}

// How far the segments from `joint` on carry the foot, if the one above them has this bearing.
pub spec fn carry(segments: [Segment], angles: [Int], joint: Int, bearing: Int) -> Int {
  if joint < 0 or joint >= segments.size or joint >= angles.size { return 0 }
  turned = bearing + angles[joint]
  segments[joint].length.units * sine(turned.floor_mod(360))
    + carry(segments, angles, joint + 1, turned)
}

// What the page means by "the foot is within tolerance".
pub spec fn is_within_tolerance(segments: [Segment], angles: [Int], target: Target) -> Bool {
  across = carry(segments, angles, 0, forward_axis) - target.forward.units * sines.one
  down = carry(segments, angles, 0, down_axis) - target.down.units * sines.one
  radius = target.tolerance.units * sines.one
  across * across + down * down <= radius * radius
}

// The angles to export for a pose. Each is the nearest whole degree, and is still within its
// limits.
pub fn angles_for(pose: Leg) -> List<Int> {
  claim are_within_limits(pose.segments, result)
  claim every joint in 0..result.size { -500 <= result[joint] * 1000 - pose.ticks[joint] <= 500 }

  pose.ticks.map(ticks => (ticks + ticks_per_degree / 2).floor_div(ticks_per_degree))
}

fn foot_along(axis: Int, segments: [Segment], angles: [Int]) -> Int {
  require angles.size == segments.size
  claim result == carry(segments, angles, 0, axis)

  var bearing = axis, total = 0
  for joint, segment in segments {
    invariant total + carry(segments, angles, joint, bearing) == carry(segments, angles, 0, axis)

    bearing += angles[joint]
    total += segment.length.units * sine(bearing)
  }

  total
}

// How far the foot is from the target along each axis, in grains.
pub fn gaps(segments: [Segment], angles: [Int], target: Target) -> (Int, Int) {
  (
    foot_along(forward_axis, segments, angles) - target.forward.units * sines.one,
    foot_along(down_axis, segments, angles) - target.down.units * sines.one,
  )
}

pub fn is_small_gap(across: Int, down: Int, target: Target) -> Bool {
  spec limit = target.tolerance.units * sines.one
  claim result == (across * across + down * down <= limit * limit)

  radius = target.tolerance.units * sines.one

  // Wide numbers are slow in a browser, and most gaps are too large to need them.
  if across.abs() > radius or down.abs() > radius { return false }
  i128(across) * across + i128(down) * down <= i128(radius) * radius
}

pub fn lands(segments: [Segment], angles: [Int], target: Target) -> Bool {
  claim result == is_within_tolerance(segments, angles, target)

  (across, down) = gaps(segments, angles, target)
  is_small_gap(across, down, target)
}

// How far from the target a pose's exported angles put the foot, in millimeters.
pub fn miss(pose: Leg, target: Target) -> F64 {
  (across, down) = gaps(pose.segments, angles_for(pose), target)
  (Point { x: F64(across), y: F64(down) } / F64(grains_per_mm)).length()
}

// The text that's copied, with the hip first.
pub fn export_text(angles: [Int]) -> Text { angles.map(angle => "{angle}").join(", ") }
