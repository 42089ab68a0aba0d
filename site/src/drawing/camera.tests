import ../rules/samples { AnyLeg }
import ../rules/target { Target }

test "any pose and any targets are in view" (sample: AnyLeg, targets: List<Target>) {
  (pose, places) = (sample.build(), targets.map(target => target.point()))
  camera = Camera(pose.segments, places)
  for place in pose.points() + places {
    drawn = camera.to_picture(place)
    expect 0.0 < drawn.x < width and 0.0 < drawn.y < height
  }
}

test "dropping the target anywhere leaves the view as it was" (
  sample: AnyLeg,
  target: Target,
  x: i16,
  y: i16,
) {
  segments = sample.build().segments
  camera = Camera(segments, [Point {}])
  dropped = target.moved_to(camera.to_place(Point { x: F64(x), y: F64(y) }))
  expect Camera(segments, [dropped.point()]) == camera
}
