// A press in either side view, from when it goes down until it's let go. A drag changes a draft of
// the setup, which is kept when it's let go, and dropped if it's called off.
import page
import ../drawing/camera
import ../rules/methods { Method }
import ../rules/point { Point }
import ../state/bench
import ../state/framing
import ../state/playback
import ../state/selection
import ./picking { Hit, Part, Pick, position }
import ./typing

// `offset` is from the pointer to the part, so that a part that's taken by its edge doesn't jump.
// `selects` is the pick's, until the pointer has moved too far for a click.
type Grip { part: Part, pointer: Int, offset: Point, selects: Size? }

var grip: Grip? = none

pub action press(method: Method, hit: Hit, event: PointerEvent) {
  queue if running

  may_be_scrolling = hit is :paper and event.touch
  if @grip is not none or event.button != 0 or may_be_scrolling { return }

  // A typed number can move any handle, rescale the picture and move the view itself. So the part
  // is picked from the page as it was seen, and is then held by wherever it has gone.
  pick = picking.pick(method, hit, in_picture(event))
  playback.stop_walking()
  await typing.enter_and_redraw()
  take_hold(pick, event.id, in_picture_now(method, event))
}

fn take_hold(pick: Pick, pointer: Int, pointer_at: Point) {
  Pick { part, selects, place } = pick
  taken = if place is some(seen) { framing.camera.to_picture(seen) } else { position(part) }
  @grip = Grip { part, pointer, offset: taken - pointer_at, selects }
  bench.begin_draft()
  if place is not none { drag(part, taken) }
}

pub fn move(event: PointerEvent) {
  held = @grip else return

  // Any other change to the setup ends the draft, and the drag with it.
  if held.pointer != event.id or not bench.has_draft { return }

  drawn = in_picture(event) + held.offset
  if held.selects is not none {
    if (drawn - position(held.part)).length() < picking.slip { return }
    @grip = Grip { ..held, selects: none }
    if held.part is :foothold(foothold) { selection.select(foothold) }
  }

  drag(held.part, drawn)
}

fn drag(part: Part, drawn: Point) {
  place = framing.camera.to_place(drawn)
  match part {
    :foothold(foothold) => bench.preview(bench.current.with_target_at(foothold, place))
    :segment(method, joint) => {
      pose = selection.starting_pose(method)
      selection.preview_bend(pose, pose.with_segment_aimed(joint, place))
    }
  }
}

pub fn release(event: PointerEvent) {
  held = @grip else return
  if held.pointer != event.id { return }
  @grip = none
  if held.selects is some(foothold) and bench.has_draft {
    selection.select(foothold)
  } else {
    bench.keep_draft()
  }
}

pub fn interrupt(event: PointerEvent) {
  if @grip?.pointer == event.id { call_off() }
}

pub fn call_off() {
  if @grip is none { return }
  @grip = none
  bench.drop_draft()
}

fn in_picture(event: PointerEvent) -> Point {
  Point { x: event.x, y: event.y } * (camera.width / event.width)
}

// The same for an event from before the page was last drawn.
fn in_picture_now(method: Method, event: PointerEvent) -> Point {
  stage = page.rect(".{method.name} .stage") else panic("each method has a side view")
  Point { x: event.client_x - stage.x, y: event.client_y - stage.y } * (camera.width / stage.width)
}
