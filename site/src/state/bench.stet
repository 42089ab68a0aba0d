// The setup that's on the bench, and what follows from it.
import ../drawing/camera { Camera }
import ../rules/attempt { Attempt }
import ../rules/examples { Example }
import ../rules/methods { Method }
import ../rules/setup { Setup }
import ./playback

pub var settled = Example.easy_step.setup()

// The setup in the middle of a drag, which may yet be called off.
var draft: Setup? = none

pub live current = @draft else @settled
pub live has_draft = @draft is not none

pub live attempts =
  Method.all.map(method => Attempt(method, @current.start, @current.target, @current.damping))

// The view doesn't follow a draft, or it would shift under the pointer.
pub live framing = Camera(@settled.start.segments, @settled.target.point())

pub fn preview(next: Setup) {
  if next != @current { playback.follow_new_setup() }
  @draft = next
}

// Bending rewinds, so that the leg that moves is the one that's being bent.
pub fn preview_bend(next: Setup) {
  playback.rewind()
  preview(next)
}

pub fn keep_draft() {
  @settled = @current
  drop_draft()
}

pub fn drop_draft() { @draft = none }

pub fn apply(next: Setup) {
  preview(next)
  keep_draft()
}
