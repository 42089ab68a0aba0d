// The setup that's on the bench, and what follows from it.
import ../drawing/camera { Camera }
import ../rules/attempt { Attempt }
import ../rules/examples { Example }
import ../rules/methods { Method }
import ../rules/setup { Setup }
import ./playback

pub var current = Example.easy_step.setup()

pub live attempts =
  Method.all.map(method => Attempt(method, @current.start, @current.target, @current.damping))

pub live framing = Camera(@current.start.segments, @current.target.point())

pub fn apply(next: Setup) {
  @current = next
  playback.follow_new_setup()
}
