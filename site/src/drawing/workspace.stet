// The region that the foot can be put in, as arcs round the hip. It's a guide for the eye, and the
// page never decides reach by it.
import ../rules/leg { Segment, to_float }
import ../rules/point { Point, shortest_turn }

const ring_count = 90
const few_samples = 24

// `from` and `to` are bearings.
pub data Arc { radius: F64, from: F64, to: F64 }

pub data Workspace { arcs: List<Arc>, ring_width: F64 }

pub fn Workspace.new(segments: [Segment]) -> Workspace {
  ring_width = segments.sum(segment => to_float(segment.length)) / F64(ring_count)
  radii = List.filled_by(ring_count, ring => (F64(ring) + 0.5) * ring_width)
  var bearings = List.filled(ring_count, List<F64>())
  for lower_leg in ends_from(segments, 1) {
    crossings = radii.map(radius => bearings_at(radius, segments, lower_leg))
    for ring, found in crossings { bearings[ring].extend(found) }

    // A knee that's stiff or nearly straight, or a short thigh, carries the foot along the rings
    // and not across them. So each of a few bends goes on the nearest ring that's crossed, if any
    // is.
    inner = crossings.find_where(found => not found.is_empty()) else 0
    outer = crossings.find_last_where(found => not found.is_empty()) else ring_count - 1
    for foot in swung(segments[0], segments[1], lower_leg, few_samples) {
      ring = (foot.length() / ring_width).floor().to_int_clamped(inner, outer)
      bearings[ring].push(foot.bearing())
    }
  }

  var arcs = List<Arc>()
  for ring, radius in radii {
    arcs.append(swept_by_hip(segments[0], radius, bearings[ring]))
  }

  Workspace { arcs, ring_width }
}

// Some of the places where the foot can be, seen from a joint whose segment points straight down.
fn ends_from(segments: [Segment], joint: Int) -> List<Point> {
  next = segments.get(joint + 1) else return [Point { y: to_float(segments[joint].length) }]

  // The samples of an ankle and a toe multiply, so a leg that has both gets fewer of each.
  sample_count = if segments.size > 3 { few_samples } else { 180 }
  ends_from(segments, joint + 1).flat_map(rest => swung(segments[joint], next, rest, sample_count))
}

// Where the foot goes as the joint below `upper` turns the rest of the leg through its range.
fn swung(upper: Segment, next: Segment, rest: Point, sample_count: Int) -> List<Point> {
  List.filled_by(sample_count + 1, sample => {
    angle = F64(next.lowest()) + F64((next.highest() - next.lowest()) * sample) / F64(sample_count)
    Point { y: to_float(upper.length) } + Point.polar(rest.length(), rest.bearing() + angle)
  })
}

// With the hip at 0° and all below the knee held rigid, the law of cosines gives up to two bends of
// the knee that put the foot at this radius. These are the foot's bearings for those it allows.
fn bearings_at(radius: F64, segments: [Segment], lower_leg: Point) -> List<F64> {
  (upper, lower) = (to_float(segments[0].length), lower_leg.length())
  cosine = (radius * radius - upper * upper - lower * lower) / (2.0 * upper * lower)
  if not (cosine.abs() <= 1.0) { return [] }

  opening = cosine.acos().to_degrees()
  [opening, -opening]
    .filter(bend => segments[1].allows(leg.to_ticks(shortest_turn(bend - lower_leg.bearing()))))
    .map(bend => (Point { y: upper } + Point.polar(lower, bend)).bearing())
}

fn swept_by_hip(hip: Segment, radius: F64, bearings: [F64]) -> List<Arc> {
  var arcs = List<Arc>()
  for bearing in bearings.sorted() {
    (from, to) = (bearing + F64(hip.lowest()), bearing + F64(hip.highest()))
    if edit arcs.last() is some(last) and from <= last.to {
      last.to = min(to, last.from + 360.0)
    } else {
      arcs.push(Arc { radius, from, to })
    }
  }

  arcs
}
