// Dragging a foothold or a segment of the starting pose, or clicking a foothold, in either side
// view.
import page
import ../drawing/camera
import ../rules/methods { Method }
import ../rules/point { Point }
import ./bench
import ./framing
import ./playback
import ./selection
import ./typing

pub type Part = foothold(Size) | segment(Method, Int)

// What a press came down on. A number is solid, and hides whatever lies under it.
pub type Hit = number(foothold: Size) | handle(Part) | paper

// `offset` is from the pointer to the part, so that a part that's taken by its edge doesn't jump.
// `selects` is the foothold to select if the press turns out to be a click.
type Grip { part: Part, pointer: Int, offset: Point, selects: Size? }

// These are in the picture's units. A hand that clicks may slip a little, and that mustn't edit.
const slip = 5.0
const foothold_radius = 10.0

var grip: Grip? = none

// Where a part's handle is in the picture. A segment's is at its lower end.
pub fn position(part: Part) -> Point {
  match part {
    :foothold(foothold) => framing.drawn_footholds[foothold]
    :segment(method, joint) =>
      framing.camera.to_picture(selection.starting_pose(method).points()[joint + 1])
  }
}

// A stride's handles crowd each other, so the nearest is taken. Of those that are in much the same
// place, it's the target, and then a square.
fn nearest_part(method: Method, pointer: Point) -> Part {
  var handles = List<(Part, Point)>()
  for joint in 0..bench.current.joint_count() {
    handles.push((:segment(method, joint), position(:segment(method, joint))))
  }

  for foothold, drawn in framing.drawn_footholds {
    handles.push((:foothold(foothold), drawn))
    handles.push((:foothold(foothold), framing.drawn_tags[foothold]))
  }

  var nearest = Part.foothold(selection.foothold)
  var least = (position(nearest) - pointer).length()
  for (part, drawn) in handles {
    distance = (drawn - pointer).length()
    if distance < least - slip { (nearest, least) = (part, distance) }
  }

  nearest
}

// A pose that follows on has its last square on the foothold before, which a click still selects.
fn other_foothold_under(part: Part) -> Size? {
  if part is :foothold(foothold) {
    return if foothold == selection.foothold { none } else { foothold }
  }

  under = framing.drawn_footholds.map(drawn => (drawn - position(part)).length() <= foothold_radius)
  if under[selection.foothold] { none } else { under.find(true) }
}

// A press that's on no handle brings the target there, unless it's a finger, which may be
// scrolling.
pub action press(method: Method, hit: Hit, event: PointerEvent) {
  queue if running

  if @grip is not none or event.button != 0 { return }
  if hit is :paper and event.touch { return }

  // Entering a typed number can move any handle, rescale the picture and move the view itself. So
  // what was pressed is settled first, and is then held by wherever it has gone.
  pointer = in_picture(event)
  part = match hit {
    :paper => Part.foothold(selection.foothold)
    :number(foothold) => :foothold(foothold)
    :handle(_) if bench.has_several => nearest_part(method, pointer)
    :handle(pressed) => pressed
  }

  (selects, seen) = (other_foothold_under(part), framing.camera)
  typing.finish()
  playback.stop_walking()

  // The field hears that it was left during the first wait, and its number is drawn in the second.
  await next_draw()
  await next_draw()

  taken = if hit is :paper { seen.carry(pointer, framing.camera) } else { position(part) }
  @grip = Grip { part, pointer: event.id, offset: taken - in_picture_now(method, event), selects }
  bench.preview(bench.current)
  if hit is :paper { drag(part, taken) }
}

pub fn move(event: PointerEvent) {
  held = @grip else return

  // Any other change to the setup ends the draft, and the drag with it.
  if held.pointer != event.id or not bench.has_draft { return }

  drawn = in_picture(event) + held.offset
  if held.selects is not none {
    if (drawn - position(held.part)).length() < slip { return }
    @grip = Grip { ..held, selects: none }
    if held.part is :foothold(foothold) { selection.select(foothold) }
  }

  drag(held.part, drawn)
}

fn drag(part: Part, drawn: Point) {
  place = framing.camera.to_place(drawn)
  match part {
    :foothold(foothold) => bench.preview(bench.current.with_target_at(foothold, place))
    :segment(method, joint) => {
      pose = selection.starting_pose(method)
      selection.preview_bend(pose, pose.with_segment_aimed(joint, place))
    }
  }
}

pub fn release(event: PointerEvent) {
  held = @grip else return
  if held.pointer != event.id { return }
  @grip = none
  if held.selects is some(foothold) and bench.has_draft {
    selection.select(foothold)
  } else {
    bench.keep_draft()
  }
}

pub fn interrupt(event: PointerEvent) {
  if @grip?.pointer == event.id { call_off() }
}

pub fn call_off() {
  if @grip is none { return }
  @grip = none
  bench.drop_draft()
}

fn in_picture(event: PointerEvent) -> Point {
  Point { x: event.x, y: event.y } * (camera.width / event.width)
}

// The same for an event from before the page was last drawn.
fn in_picture_now(method: Method, event: PointerEvent) -> Point {
  stage = page.rect(".{method.name} .stage") else panic("each method has a side view")
  Point { x: event.client_x - stage.x, y: event.client_y - stage.y } * (camera.width / stage.width)
}
