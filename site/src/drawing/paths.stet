// Shapes as the text of SVG attributes.
import ../rules/point { Point }

pub fn pair(point: Point) -> Text { "{point.x.to_fixed(2)},{point.y.to_fixed(2)}" }

pub fn polyline(points: [Point]) -> Text { points.map(pair).join(" ") }

// Puts a shape that's drawn pointing down from the origin at a place and a bearing.
pub fn placement(at: Point, bearing: F64 = 0.0) -> Text {
  "translate({pair(at)}) rotate({(-bearing).to_fixed(3)})"
}

// An arc from one bearing to another. It's drawn in two halves, so that it can be a whole circle.
pub fn arc(center: Point, radius: F64, from: F64, to: F64) -> Text {
  start = pair(center + Point.polar(radius, from))
  middle = pair(center + Point.polar(radius, (from + to) / 2.0))
  end = pair(center + Point.polar(radius, to))
  curve = "A{pair(Point { x: radius, y: radius })} 0 0 {if to > from { 0 } else { 1 }}"
  "M{start} {curve} {middle} {curve} {end}"
}

// From straight down to straight up is counterclockwise, which is SVG's sweep flag of 0.
expect arc(Point { x: 5.0, y: 5.0 }, 2.0, 0.0, 180.0)
  == "M5.00,7.00 A2.00,2.00 0 0 0 7.00,5.00 A2.00,2.00 0 0 0 5.00,3.00"

pub fn wedge(center: Point, radius: F64, from: F64, to: F64) -> Text {
  "{arc(center, radius, from, to)} L{pair(center)} Z"
}

// Each point shows as a dot if the path has round caps.
pub fn dots(points: [Point]) -> Text { points.map(point => "M{pair(point)} h0").join(" ") }

// Squares that fill a picture, with a corner at `origin`.
pub fn grid(origin: Point, spacing: F64, width: F64, height: F64) -> Text {
  var path = ""
  for line in 0..=(max(width, height) / spacing).to_int_clamped() {
    x = origin.x.floor_mod(spacing) + F64(line) * spacing
    y = origin.y.floor_mod(spacing) + F64(line) * spacing
    path.add("M{x.to_fixed(2)} 0 V{height} M0 {y.to_fixed(2)} H{width} ")
  }

  path
}
