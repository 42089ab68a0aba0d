// Dragging the target, or a segment of the starting pose, in either side view.
import browser
import ../drawing/camera
import ../rules/methods { Method }
import ../rules/point { Point }
import ./bench

pub type Part = target | segment(Method, Int)

// `offset` is from the pointer to the part, so that a part that's taken by its edge doesn't jump.
type Grip { part: Part, pointer: Int, offset: Point }

var grip: Grip? = none

// Where a part's handle is in the picture. A segment's is at its lower end.
pub fn position(part: Part) -> Point {
  bench.framing.to_picture(match part {
    :target => bench.target.point()
    :segment(method, joint) => bench.starting_pose(method).points()[joint + 1]
  })
}

// A press that's on no handle brings the target there, unless it's a finger, which may be
// scrolling.
pub action press(handle: Part?, event: PointerEvent) {
  queue if running

  if @grip is not none or event.button != 0 { return }
  if handle is none and event.touch { return }

  finish_typing()
  await next_draw()

  offset = if handle is some(part) { position(part) - in_picture(event) } else { Point {} }
  @grip = Grip { part: handle else :target, pointer: event.id, offset }
  bench.preview(bench.current)
  if handle is none { move(event) }
}

// A number takes effect when its field loses the focus. A mouse would take that only after the
// press, when the entry would end the drag, and a finger wouldn't take it at all.
pub fn finish_typing() {
  if document.query_selector("input[type=number]:focus") is some(field) { field.blur() }
}

pub fn move(event: PointerEvent) {
  held = @grip else return

  // Any other change to the setup ends the draft, and the drag with it.
  if held.pointer != event.id or not bench.has_draft { return }

  place = bench.framing.to_place(in_picture(event) + held.offset)
  match held.part {
    :target => bench.preview(bench.current.with_target_at(bench.selected, place))
    :segment(method, joint) => {
      pose = bench.starting_pose(method)
      bench.preview_bend(pose, pose.with_segment_aimed(joint, place))
    }
  }
}

pub fn release(event: PointerEvent) {
  if @grip?.pointer != event.id { return }
  @grip = none
  bench.keep_draft()
}

pub fn interrupt(event: PointerEvent) {
  if @grip?.pointer == event.id { call_off() }
}

pub fn call_off() {
  if @grip is none { return }
  @grip = none
  bench.drop_draft()
}

fn in_picture(event: PointerEvent) -> Point {
  Point { x: event.x, y: event.y } * (camera.width / event.width)
}
