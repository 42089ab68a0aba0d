import ../rules/examples { Example }
import ../rules/search
import ../rules/target { Target, Tolerance }

fn is_reachable(segments: [Segment], place: Point, tolerance: Tolerance) -> Bool {
  aim = Target { forward: 0.0, down: 0.0, tolerance }.moved_to(place)
  search.find_pose(segments, aim) is :reachable(_)
}

test "the shading agrees with the search" {
  segments = each(Example.easy_step, Example.against_limits).setup().start.segments
  region = Workspace(segments)
  for ring in 0..ring_count by 8 {
    radius = (F64(ring) + 0.5) * region.ring_width
    arcs = region.arcs.filter(arc => arc.radius == radius)
    for bearing in 0..360 by 15 {
      place = Point.polar(radius, F64(bearing))
      if arcs.any(arc => covers(arc, bearing, 0.0)) { expect is_reachable(segments, place, 2.0) }
      if is_reachable(segments, place, 0.5) { expect arcs.any(arc => covers(arc, bearing, 3.0)) }
    }
  }
}

fn covers(arc: Arc, bearing: Int, spare_degrees: F64) -> Bool {
  (F64(bearing) - arc.from + spare_degrees).floor_mod(360.0)
    <= arc.to - arc.from + 2.0 * spare_degrees
}
