// The whole-degree angles that are exported, and where they really put the foot. Only this module
// says whether a pose lands.
import ./leg { Leg, Segment, ticks_per_degree }
import ./point { Point }
import ./sines { sine }
import ./target { Target }

// A place is counted in grains, which are tenths of a millimeter times a sine from the table.
const grains_per_mm = 10 * sines.one

// A cosine is the sine of a quarter turn more, so each axis is the bearing that its sum starts at.
pub const forward_axis = 0
pub const down_axis = 90

pub spec fn are_in_range(segments: [Segment], angles: [Int]) -> Bool {
  angles.size == segments.size and every joint in 0..angles.size {
    segments[joint].lowest() <= angles[joint] <= segments[joint].highest()
  }
}

// How far the segments from `joint` on carry the foot, if the one above them has this bearing.
pub spec fn carry(segments: [Segment], angles: [Int], joint: Int, bearing: Int) -> Int {
  if joint < 0 or joint >= segments.size or joint >= angles.size { return 0 }
  turned = bearing + angles[joint]
  segments[joint].length.units * sine(turned.floor_mod(360))
    + carry(segments, angles, joint + 1, turned)
}

// How far the foot is from the target along an axis, in grains.
pub spec fn gap(segments: [Segment], angles: [Int], target: Target, axis: Int) -> Int {
  wanted = if axis == forward_axis { target.forward } else { target.down }
  carry(segments, angles, 0, axis) - wanted.units * sines.one
}

// What the page means by "the foot is within tolerance".
pub spec fn is_within_tolerance(segments: [Segment], angles: [Int], target: Target) -> Bool {
  across = gap(segments, angles, target, forward_axis)
  down = gap(segments, angles, target, down_axis)
  is_in_circle(across, down, target.tolerance.units * sines.one)
}

pub spec fn is_in_circle(across: Int, down: Int, radius: Int) -> Bool {
  across * across + down * down <= radius * radius
}

pub proof fn circle_fits_in_square(across: Int, down: Int, radius: Int) {
  require radius >= 0
  claim if is_in_circle(across, down, radius) {
    -radius <= across <= radius and -radius <= down <= radius
  }
}

pub fn tolerance_grains(target: Target) -> Int { target.tolerance.units * sines.one }

// The angles to export for a pose. Each is the nearest whole degree, and is still within its
// range.
pub fn angles_for(pose: Leg) -> List<Int> {
  claim are_in_range(pose.segments, result)
  claim every joint in 0..result.size { -500 <= result[joint] * 1000 - pose.ticks[joint] <= 500 }

  pose.ticks.map(ticks => (ticks + ticks_per_degree / 2).floor_div(ticks_per_degree))
}

// The pose that the servos take when they're sent those angles.
pub fn rounded(pose: Leg) -> Leg {
  claim result.segments == pose.segments
  claim every joint, angle in angles_for(pose) { result.ticks[joint] == angle * 1000 }

  Leg.from_degrees(pose.segments, angles_for(pose))
}

// The search's answer is made into a pose to be shown and copied, and that doesn't change it.
pub proof fn whole_degrees_are_exported_unchanged(segments: [Segment], angles: [Int]) {
  require are_in_range(segments, angles)
  claim if Leg.from_degrees(segments, angles) returns pose { angles_for(pose) == angles }
}

fn foot_along(axis: Int, segments: [Segment], angles: [Int]) -> Int {
  require angles.size == segments.size
  claim result == carry(segments, angles, 0, axis)

  var bearing = axis, total = 0
  for joint, segment in segments {
    bearing += angles[joint]
    total += segment.length.units * sine(bearing)
  }

  total
}

// The gap along each axis.
pub fn gaps(segments: [Segment], angles: [Int], target: Target) -> (Int, Int) {
  (
    foot_along(forward_axis, segments, angles) - target.forward.units * sines.one,
    foot_along(down_axis, segments, angles) - target.down.units * sines.one,
  )
}

pub fn is_small_gap(across: Int, down: Int, target: Target) -> Bool {
  claim result == is_in_circle(across, down, tolerance_grains(target))

  radius = tolerance_grains(target)
  proof circle_fits_in_square(across, down, radius)

  // Wide numbers are slow in a browser, and most gaps are too large to need them.
  if across.abs() > radius or down.abs() > radius { return false }
  i128(across) * across + i128(down) * down <= i128(radius) * radius
}

pub fn lands(segments: [Segment], angles: [Int], target: Target) -> Bool {
  claim result == is_within_tolerance(segments, angles, target)

  (across, down) = gaps(segments, angles, target)
  is_small_gap(across, down, target)
}

// How far from the target a pose's exported angles put the foot, in millimeters.
pub fn miss(pose: Leg, target: Target) -> F64 {
  (across, down) = gaps(pose.segments, angles_for(pose), target)
  (Point { x: F64(across), y: F64(down) } / F64(grains_per_mm)).length()
}
