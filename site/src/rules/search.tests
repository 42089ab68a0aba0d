import ./leg { Leg }
import ./samples { AnyLeg, shin, thigh }

test "it finds a pose for the target that stalls a straight leg" {
  target = Target { forward: 0.0, down: 150.0, tolerance: 2.0 }
  :reachable(angles) = find_pose([thigh, shin], target) else panic("no pose was found")
  expect target.error(Leg.from_degrees([thigh, shin], angles)) <= 2.0

  // No pose of this leg is within a quarter of the tolerance, so the first one had to be kept.
  expect find_pose([thigh, shin], target.tightened()) == :unreachable
}

test "it offers a pose that's well within tolerance, if there is one" {
  (segments, target) = ([thigh, shin, shin], Target { forward: 0.0, down: 150.0, tolerance: 2.0 })
  :reachable(angles) = find_pose(segments, target) else panic("no pose was found")
  expect target.error(Leg.from_degrees(segments, angles)) <= 0.5
}

test "the edge of reach is exact" {
  edge = Target { forward: 0.0, down: 182.0, tolerance: 2.0 }
  expect find_pose([thigh, shin], edge) == :reachable([0, 0])
  expect find_pose([thigh, shin], Target { ..edge, down: 182.1 }) == :unreachable
}

test "a target that's just too far is settled even for a leg with billions of poses" {
  free = Segment { length: 90.0, low: -180, high: 180 }
  target = Target { forward: 0.0, down: 362.1, tolerance: 2.0 }
  expect find_pose([free, free, free, free], target) == :unreachable
}

test "a search that's cut short is undecided" {
  target = Target { forward: 0.0, down: 30.0, tolerance: 2.0 }
  expect find_pose([thigh, shin], target) == :unreachable
  expect find_pose([thigh, shin], target, most_boxes: 20) == :undecided
}

// Every list of angles that the segments allow.
fn all_poses(segments: [Segment]) -> List<List<Int>> {
  last = segments.last() else return [[]]
  var poses = List<List<Int>>()
  for above in all_poses(segments[..segments.size - 1]) {
    for angle in last.low..=last.high { poses.push(above + [angle]) }
  }

  poses
}

test "it agrees with trying every pose of a stiff leg" (sample: AnyLeg, forward: i8, down: i8) {
  segments = sample.build().segments
    .map(segment => Segment { ..segment, high: min(segment.high, segment.low + 4) })
  near = Leg.from_degrees(segments, segments.map(segment => segment.low + 2)).foot()

  target = Target {
    forward: leg.to_mm(near.x + F64(forward) / 10.0),
    down: leg.to_mm(near.y + F64(down) / 10.0),
    tolerance: 0.7,
  }

  can_land = all_poses(segments).any(angles => landing.lands(segments, angles, target))
  found = find_pose(segments, target)
  expect if can_land { found is :reachable(_) } else { found == :unreachable }
}
