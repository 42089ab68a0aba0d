// The setup that's on the bench, and what follows from it.
import storage
import extra/undo { History }
import ../drawing/camera { Camera }
import ../drawing/tags
import ../rules/examples { Example, has_example_leg }
import ../rules/leg { Leg }
import ../rules/methods { Method }
import ../rules/point { Point }
import ../rules/setup { Setup }
import ../rules/shelf { Shelf }
import ../rules/stride { Stride }
import ../rules/walk
import ./playback

const first_setup = Example.easy_step.setup()

live saved = storage.slot("setup", first_setup, on.outside_change: follow_other_tab())
pub live settled = @saved.value

// Opening an example or a kept leg begins a visit. Two legs may match, so it's only by their visits
// that Undo can tell taking back an edit from going back to another leg.
pub type Version { setup: Setup, visit: Int }
var visit = 0
live version = Version { setup: @settled, visit: @visit }
pub var history = History<Version>.new()

// A browser that has no shelf yet may have one setup from an earlier version of the page.
live saved_own = storage.slot("own-setup", first_setup)
live first_shelf = Shelf { setups: if @saved_own.found is some(only) { [only] } else { [] } }
live saved_shelf = storage.slot("shelf", @first_shelf)
pub live own = @saved_shelf.value.listed()

// The setup in the middle of a drag, which may yet be called off.
var draft: Setup? = none

pub live current = @draft else @settled
pub live has_several = @current.foothold_count() > 1
pub live has_draft = @draft is not none

pub live strides = stride.for_each_method(@current)

// Selecting isn't an edit, so it's neither saved nor undone. Undo may take away the one chosen.
var chosen: Size = 0
pub live selected: Size = min(@chosen, @current.foothold_count() - 1)

pub live target = @current.target_at(@selected)
pub live attempts = @strides.map(plan => plan.attempts[@selected])

// At a foothold that follows on, each method has a different one.
pub fn starting_pose(method: Method) -> Leg { @attempts[Int(method)].start }

pub var is_close_up = false

// The view doesn't follow a draft or the selection, or it would shift under the pointer.
pub live framing = if @is_close_up {
  Camera.close_up(stride.for_each_method(@settled).flat_map(places_visited))
} else {
  Camera(@settled.segments, @settled.targets().map(aim => aim.point()))
}

fn places_visited(plan: Stride) -> List<Point> {
  if plan.attempts.size == 1 { return plan.places() }
  plan.places() + walk.poses(plan).flat_map(pose => pose.points())
}

// Where each foothold and its number are in the picture.
pub live drawn_footholds = @current.targets().map(aim => @framing.to_picture(aim.point()))
pub live drawn_tags = tags.place(@drawn_footholds)

pub fn toggle_close_up() { @is_close_up = not @is_close_up }

pub fn select(foothold: Size) {
  drop_draft()
  playback.stop_walking()
  if foothold != @selected { playback.follow_new_setup() }
  @chosen = foothold
}

pub fn preview(next: Setup) {
  if next != @current { playback.follow_new_setup() }
  @draft = next
}

// Bending rewinds, so that the leg that moves is the one that's being bent.
// A bend that turns nothing leaves a foothold following on.
pub fn preview_bend(from: Leg, to: Leg) {
  playback.rewind()
  preview(if to == from { @current } else { @current.with_start(@selected, to) })
}

pub fn keep_draft() {
  next = @draft.take() else return
  if next == @settled { return }
  @history.record(@version)
  save_change(next)
}

pub fn drop_draft() { @draft = none }

pub fn apply(next: Setup) {
  preview(next)
  keep_draft()
}

// Puts an example or a kept leg on the bench.
pub fn open(next: Setup) {
  if next != @settled {
    playback.follow_new_setup()
    @history.record(@version)
    save_opening(Version { setup: next, visit: @visit + 1 })
  }

  select(0)
}

pub fn add_foothold() {
  before = @selected
  apply(@current.with_foothold_after(before))
  select(before + 1)
}

// The one that takes its number is selected, or else the last.
pub fn remove_foothold() {
  apply(@current.without_foothold(@selected))
  select(@selected)
}

pub fn undo_change() {
  var restored = copy @version
  if @history.undo(edit restored) { restore(restored) }
}

pub fn redo_change() {
  var restored = copy @version
  if @history.redo(edit restored) { restore(restored) }
}

fn restore(restored: Version) {
  drop_draft()
  playback.follow_new_setup()

  // A leg that's changed into an example's stays kept, so coming back to it begins no new one.
  if restored.visit == @visit and not has_example_leg(@settled) {
    save_change(restored.setup)
  } else {
    save_opening(restored)
  }
}

fn save_change(next: Setup) {
  previous = @settled
  @saved_shelf.change(it => it = it.after_change(previous, next))
  @saved.set(next)
}

fn save_opening(next: Version) {
  @saved_shelf.change(it => it = it.after_opening(next.setup))
  @saved.set(next.setup)
  @visit = next.visit
}

fn follow_other_tab() {
  drop_draft()
  playback.follow_new_setup()
  @history.clear()
}
