// The setup that the page shows, each method's stride through it, and the ways to replace it.
import ../drawing/camera { Camera }
import ../drawing/tags
import ../rules/leg { Leg }
import ../rules/methods { Method }
import ../rules/point { Point }
import ../rules/setup { Setup }
import ../rules/stride { Stride }
import ../rules/walk
import ./history
import ./playback
import ./saving

// The setup in the middle of a drag, which may yet be called off.
var draft: Setup? = none

pub live current = @draft else saving.settled
pub live has_several = @current.foothold_count() > 1
pub live has_draft = @draft is not none

pub live strides = stride.for_each_method(@current)

pub fn stride_of(method: Method) -> Stride {
  @strides.first_where(plan => plan.method == method) else panic("each method has a stride")
}

// Selecting isn't an edit, so it's neither saved nor undone. Undo may take away the one chosen.
var chosen: Size = 0
pub live selected: Size = min(@chosen, @current.foothold_count() - 1)

pub live target = @current.target_at(@selected)
pub live attempts = @strides.map(plan => plan.attempts[@selected])

// At a foothold that follows on, each method has a different one.
pub fn starting_pose(method: Method) -> Leg { stride_of(method).attempts[@selected].start }

pub var is_close_up = false

// The view doesn't follow a draft or the selection, or it would shift under the pointer.
pub live framing = if @is_close_up {
  Camera.close_up(stride.for_each_method(saving.settled).flat_map(places_visited))
} else {
  Camera(saving.settled.segments, saving.settled.targets().map(aim => aim.point()))
}

fn places_visited(plan: Stride) -> List<Point> {
  if plan.attempts.size == 1 { return plan.places() }
  plan.places() + walk.poses(plan).flat_map(pose => pose.points())
}

// Where each foothold and its number are in the picture.
pub live drawn_footholds = @current.targets().map(aim => @framing.to_picture(aim.point()))
pub live drawn_tags = tags.place(@drawn_footholds)

pub fn toggle_close_up() { @is_close_up = not @is_close_up }

pub fn select(foothold: Size) {
  drop_draft()
  playback.stop_walking()
  if foothold != @selected { playback.follow_new_setup() }
  @chosen = foothold
}

pub fn preview(next: Setup) {
  if next != @current { playback.follow_new_setup() }
  @draft = next
}

// Bending rewinds, so that the leg that moves is the one that's being bent.
// A bend that turns nothing leaves a foothold following on.
pub fn preview_bend(from: Leg, to: Leg) {
  playback.rewind()
  preview(if to == from { @current } else { @current.with_start(@selected, to) })
}

pub fn keep_draft() {
  next = @draft.take() else return
  if next != saving.settled { history.record_change(next) }
}

pub fn drop_draft() { @draft = none }

// Lets go of the old setup, for one that comes from Undo, Redo or another tab.
pub fn make_way() {
  drop_draft()
  playback.follow_new_setup()
}

pub fn apply(next: Setup) {
  preview(next)
  keep_draft()
}

// Puts an example or a kept leg on the bench.
pub fn open(next: Setup) {
  if next != saving.settled {
    playback.follow_new_setup()
    history.record_opening(next)
  }

  select(0)
}

pub fn add_foothold() {
  before = @selected
  apply(@current.with_foothold_after(before))
  select(before + 1)
}

// The one that takes its number is selected, or else the last.
pub fn remove_foothold() {
  apply(@current.without_foothold(@selected))
  select(@selected)
}
