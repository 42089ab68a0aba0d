import ../rules/examples { Example }
import ../rules/samples { AnyLeg }
import ../rules/search
import ../rules/target { Target, Tolerance }

fn is_reachable(segments: [Segment], place: Point, tolerance: Tolerance) -> Bool {
  aim = Target { forward: 0.0, down: 0.0, tolerance }.moved_to(place)
  search.find_pose(segments, aim) is :reachable(_)
}

test "the shading agrees with the search" {
  segments = each(Example.easy_step, Example.against_limits).setup().segments
  region = Workspace(segments)
  for ring in 0..ring_count by 8 {
    radius = (F64(ring) + 0.5) * region.ring_width
    arcs = region.arcs.filter(arc => arc.radius == radius)
    for bearing in 0..360 by 15 {
      place = Point.polar(radius, F64(bearing))
      if arcs.any(arc => covers(arc, bearing, 0.0)) { expect is_reachable(segments, place, 2.0) }
      if is_reachable(segments, place, 0.5) { expect arcs.any(arc => covers(arc, bearing, 3.0)) }
    }
  }
}

fn covers(arc: Arc, bearing: Int, spare_degrees: F64) -> Bool {
  (F64(bearing) - arc.from + spare_degrees).floor_mod(360.0)
    <= arc.to - arc.from + 2.0 * spare_degrees
}

// How far a place is from the nearest arc, or none if there are no arcs.
fn distance_to(region: Workspace, place: Point) -> F64? {
  region.arcs
    .map(arc => {
      is_abreast = (place.bearing() - arc.from).floor_mod(360.0) <= arc.to - arc.from
      bearings: List<F64> = if is_abreast { [place.bearing()] } else { [arc.from, arc.to] }
      bearings.map(bearing => (Point.polar(arc.radius, bearing) - place).length()).min()
        else panic("there's a bearing")
    })
    .min()
}

// The shading is rough. At worst it has a sample every 15° for each of the joints below the hip,
// and being 7.5° from one moves the foot by 13% of the length below that joint.
test "any leg's foot is near its shading, however stiff its joints are" (sample: AnyLeg) {
  set_time_limit(120s)
  pose = sample.build()
  region = Workspace(pose.segments)
  var allowance = region.ring_width
  for joint, segment in pose.segments {
    half_gap = F64(segment.high - segment.low) / 24.0 / 2.0
    length_below = pose.segments[joint..].sum(lower => to_float(lower.length))
    if joint > 0 { allowance += half_gap.to_radians() * length_below }
  }

  expect distance_to(region, pose.foot()) is some(distance) and distance <= allowance
}
