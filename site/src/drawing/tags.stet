// Where the footholds' numbers go in a side view. Footholds may be in one place, and a starting
// pose's last square often lies on one, so each number stands off to a side that's free.
import ../rules/point { Point }
import ./camera

// A number is about this wide in the picture's units, on a phone.
const room = 28.0

// Below a foothold is best, since the leg comes from above. Beside it, a walk's path is in the way.
const bearings = [0, 180, 30, -30, 150, -150, 60, -60, 120, -120, 90, -90]

// Both the footholds and the result are in the picture's units.
pub fn place(footholds: [Point]) -> List<Point> {
  var taken: List<Point> = footholds
  for foothold in footholds { taken.push(free_spot(foothold, taken)) }

  taken[footholds.size..]
}

fn free_spot(foothold: Point, taken: [Point]) -> Point {
  for ring in 1..=12 {
    for bearing in bearings {
      spot = foothold + Point.polar(F64(ring) * (room + 3.0), F64(bearing))
      is_clear = taken.all(other => (other - spot).length() >= room)
      if is_clear and camera.inside(spot, room / 2.0) == spot { return spot }
    }
  }

  foothold
}
