// Fits the leg's millimeters into the side view.
import ../rules/leg { Segment }
import ../rules/point { Point }
import ./paths

pub const width = 560.0
pub const height = 410.0

// The leg is fitted inside the margin. A target may go as far as the edge before the view widens.
const margin = 24.0
const edge = 10.0

const body_corner = Point { x: -85.0, y: -60.0 }

// `hip` is in the picture's units, and `scale` is how many of those make a millimeter.
pub data Camera { hip: Point, scale: F64 }

type Bounds { least: Point = Point {}, most: Point = Point {} }

// Shows every pose that the ranges allow, so that the view holds still while the target is moved.
pub fn Camera.new(segments: [Segment], targets: [Point]) -> Camera {
  var bounds = bounds_of(segments)
  camera = fit(bounds)
  drawn = targets.map(target => camera.to_picture(target))
  if drawn.all(point => inside(point, edge / 2.0) == point) { return camera }

  for target in targets { bounds = bounds.including(target) }

  fit(bounds)
}

// Shows just the hip and these places, with room for the robot's body.
pub fn Camera.close_up(places: [Point]) -> Camera {
  var bounds = Bounds {}
  for place in places { bounds = bounds.including(place) }

  fit(bounds.including(body_corner / fit(bounds).scale))
}

pub fn Camera.to_picture(self, place: Point) -> Point { @hip + place * @scale }

// The `points` of a polyline through these places.
pub fn Camera.trace(self, places: [Point]) -> Text {
  paths.polyline(places.map(place => @to_picture(place)))
}

// The place that's drawn at a point.
pub fn Camera.place_under(self, drawn: Point) -> Point { (drawn - @hip) / @scale }

// The same, or the nearest one that's in view.
pub fn Camera.to_place(self, drawn: Point) -> Point { @place_under(inside(drawn, edge)) }

// A round number of millimeters for the squares of the grid.
pub fn Camera.grid_step(self) -> Int {
  steps = [1, 2, 5, 10, 20, 50, 100, 200, 500]
  steps.first_where(step => F64(step) * @scale >= 30.0) else 1000
}

pub fn inside(drawn: Point, inset: F64) -> Point {
  Point { x: drawn.x.clamp(inset, width - inset), y: drawn.y.clamp(inset, height - inset) }
}

fn fit(bounds: Bounds) -> Camera {
  size = bounds.most - bounds.least
  scale = 1.0 / max(size.x / (width - 2.0 * margin), size.y / (height - 2.0 * margin))
  hip = (Point { x: width, y: height } - (bounds.least + bounds.most) * scale) / 2.0
  Camera { hip, scale }
}

fn Bounds.including(self, place: Point) -> Bounds {
  Bounds {
    least: Point { x: min(@least.x, place.x), y: min(@least.y, place.y) },
    most: Point { x: max(@most.x, place.x), y: max(@most.y, place.y) },
  }
}

// Adds up how far each segment can reach each way. That's a little generous, since they can't all
// do so at once.
fn bounds_of(segments: [Segment]) -> Bounds {
  var whole = Bounds {}, end = Bounds {}, low = 0, high = 0
  for segment in segments {
    (low, high) = (low + segment.lowest(), high + segment.highest())
    swept = sweep(leg.to_float(segment.length), low, high)
    end = Bounds { least: end.least + swept.least, most: end.most + swept.most }
    whole = whole.including(end.least).including(end.most)
  }

  whole
}

fn sweep(length: F64, low: Int, high: Int) -> Bounds {
  first = Point.polar(length, F64(low))
  var bounds = Bounds { least: first, most: first }
  for bearing in low..=high { bounds = bounds.including(Point.polar(length, F64(bearing))) }

  bounds
}
