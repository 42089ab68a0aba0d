// The setup that the page shows, each method's stride through it, and the ways to replace it.
import ../rules/setup { Setup }
import ../rules/stride
import ./history
import ./playback
import ./saving
import ./selection

// The setup in the middle of a drag, which may yet be called off.
var draft: Setup? = none

pub live current = @draft else saving.settled
pub live has_several = @current.foothold_count() > 1
pub live has_draft = @draft is not none

pub live strides = stride.for_each_method(@current)

// A drag has a draft before it moves anything, since it only goes on while there is one.
pub fn begin_draft() { @draft = @current }

pub fn preview(next: Setup) {
  if next != @current { playback.follow_new_setup() }
  @draft = next
}

pub fn keep_draft() {
  next = @draft.take() else return
  if next != saving.settled { history.record_change(next) }
}

pub fn drop_draft() { @draft = none }

// Lets go of the old setup, for one that comes from Undo, Redo or another tab.
pub fn make_way() {
  drop_draft()
  playback.follow_new_setup()
}

pub fn apply(next: Setup) {
  preview(next)
  keep_draft()
}

// Puts an example or a kept leg on the bench.
pub fn open(next: Setup) {
  if next != saving.settled {
    playback.follow_new_setup()
    history.record_opening(next)
  }

  selection.select(0)
}
