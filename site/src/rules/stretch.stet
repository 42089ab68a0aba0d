// No pose takes the foot further from the hip than the leg is long. That settles a distant target
// at once, where a search could take millions of boxes.
import ./landing { carry, down_axis, forward_axis, gap, is_in_circle, is_within_tolerance }
import ./leg { Segment }
import ./sines { generous_one, sine }
import ./target { Target }

pub fn is_too_far(segments: [Segment], target: Target) -> Bool {
  claim if result {
    every angles: List<Int> { not is_within_tolerance(segments, angles, target) }
  }

  x = i128(target.forward.units * sines.one)
  y = i128(target.down.units * sines.one)
  radius = i128(length_from(segments, 0) * generous_one + landing.tolerance_grains(target))
  prove every angles: List<Int> {
    if is_within_tolerance(segments, angles, target) { is_within_stretch(segments, target) }
  } by {
    landing_is_within_stretch(segments, angles, target)
  }

  x * x + y * y > radius * radius
}

// The length of the segments from `joint` on, in tenths of a millimeter.
fn length_from(segments: [Segment], joint: Size) -> Int {
  segments[joint..].sum(segment => segment.length.units)
}

spec fn is_within_stretch(segments: [Segment], target: Target) -> Bool {
  radius = length_from(segments, 0) * generous_one + landing.tolerance_grains(target)
  is_in_circle(target.forward.units * sines.one, target.down.units * sines.one, radius)
}

proof fn landing_is_within_stretch(segments: [Segment], angles: [Int], target: Target) {
  claim if is_within_tolerance(segments, angles, target) { is_within_stretch(segments, target) }

  if is_within_tolerance(segments, angles, target) {
    carry_is_within_length(segments, angles, 0, forward_axis)
    triangle_inequality(
      carry(segments, angles, 0, forward_axis),
      carry(segments, angles, 0, down_axis),
      length_from(segments, 0) * generous_one,
      -gap(segments, angles, target, forward_axis),
      -gap(segments, angles, target, down_axis),
      landing.tolerance_grains(target),
    )
  }
}

proof fn carry_is_within_length(segments: [Segment], angles: [Int], joint: Size, bearing: Int) {
  require joint <= segments.size
  claim length_from(segments, joint) >= 0
  claim is_in_circle(
    carry(segments, angles, joint, bearing),
    carry(segments, angles, joint, bearing + 90),
    length_from(segments, joint) * generous_one,
  )

  if joint < segments.size and joint < angles.size {
    (length, turned) = (segments[joint].length.units, bearing + angles[joint])
    (x, y) = (sine(turned.floor_mod(360)), sine((turned + 90).floor_mod(360)))
    sines.stays_in_circle(turned)
    circle_scales(x, y, generous_one, length)
    carry_is_within_length(segments, angles, joint + 1, turned)
    triangle_inequality(
      length * x,
      length * y,
      length * generous_one,
      carry(segments, angles, joint + 1, turned),
      carry(segments, angles, joint + 1, turned + 90),
      length_from(segments, joint + 1) * generous_one,
    )
  }
}

proof fn circle_scales(x: Int, y: Int, radius: Int, factor: Int) {
  require is_in_circle(x, y, radius)
  claim is_in_circle(factor * x, factor * y, factor * radius)
}

// If (x, y) is no longer than r, and (u, v) than s, then their sum is no longer than r + s.
proof fn triangle_inequality(x: Int, y: Int, r: Int, u: Int, v: Int, s: Int) {
  require r >= 0, s >= 0, is_in_circle(x, y, r), is_in_circle(u, v, s)
  claim is_in_circle(x + u, y + v, r + s)

  (dot, cross) = (x * u + y * v, x * v - y * u)

  // Lagrange's identity shows that the dot product is at most r * s.
  prove dot * dot + cross * cross == (x * x + y * y) * (u * u + v * v)
  products_keep_order(x * x + y * y, r * r, u * u + v * v, s * s)
  landing.circle_fits_in_square(dot, cross, r * s)
}

proof fn products_keep_order(a: Int, larger_a: Int, b: Int, larger_b: Int) {
  require 0 <= a <= larger_a, 0 <= b <= larger_b
  claim a * b <= larger_a * larger_b
}
