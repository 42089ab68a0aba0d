// What a press in a side view takes. Every point here is in the picture's units, unless it's called
// a place.
import ../rules/methods { Method }
import ../rules/point { Point }
import ../state/bench
import ../state/framing
import ../state/selection

pub type Part = foothold(Size) | segment(Method, Int)

// What a press came down on: a part for certain, a stride's crowd of handles, or bare paper.
pub type Hit = part(Part) | crowd | paper

// `selects` is the foothold to select if the press turns out to be a click. A press on bare paper
// has the `place` that was drawn there, to bring the target to.
pub data Pick { part: Part, selects: Size? = none, place: Point? = none }

// A hand that clicks may slip this far, and that mustn't edit.
pub const slip = 5.0
const foothold_radius = 10.0

// A number is solid, and hides whatever lies under it.
pub fn hit_on_number(foothold: Size) -> Hit { :part(:foothold(foothold)) }

// With one foothold, the handle on top is taken. A stride's crowd each other, so the nearest is.
pub fn hit_on_handle(part: Part) -> Hit {
  if bench.has_several { :crowd } else { :part(part) }
}

pub fn pick(method: Method, hit: Hit, pointer: Point) -> Pick {
  part = match hit {
    :part(pressed) => pressed
    :crowd => nearest_part(method, pointer)
    :paper => return Pick {
      part: :foothold(selection.foothold),
      place: framing.camera.place_under(pointer),
    }
  }

  Pick { part, selects: other_foothold_under(part) }
}

// Where a part's handle is. A segment's is at its lower end.
pub fn position(part: Part) -> Point {
  match part {
    :foothold(foothold) => framing.drawn_footholds[foothold]
    :segment(method, joint) =>
      framing.camera.to_picture(selection.starting_pose(method).points()[joint + 1])
  }
}

// Of handles that are about as near as each other, it's the target, and then a square.
fn nearest_part(method: Method, pointer: Point) -> Part {
  var handles = List<(Part, Point)>()
  for joint in 0..bench.current.joint_count() {
    handles.push((:segment(method, joint), position(:segment(method, joint))))
  }

  for foothold, drawn in framing.drawn_footholds {
    handles.push((:foothold(foothold), drawn))
    handles.push((:foothold(foothold), framing.drawn_tags[foothold]))
  }

  var nearest = Part.foothold(selection.foothold)
  var least = (position(nearest) - pointer).length()
  for (part, drawn) in handles {
    distance = (drawn - pointer).length()
    if distance < least - slip { (nearest, least) = (part, distance) }
  }

  nearest
}

// A pose that follows on has its last square on the foothold before, which a click still selects.
fn other_foothold_under(part: Part) -> Size? {
  if part is :foothold(foothold) {
    return if foothold == selection.foothold { none } else { foothold }
  }

  under = framing.drawn_footholds.map(drawn => (drawn - position(part)).length() <= foothold_radius)
  if under[selection.foothold] { none } else { under.find(true) }
}
