// The selected foothold, each method's attempt at it, and the edits that go by it.
import ../rules/leg { Leg }
import ../rules/methods { Method }
import ./bench
import ./playback

// Selecting isn't an edit, so it's neither saved nor undone. Undo may take away the one chosen.
var chosen: Size = 0
pub live foothold: Size = min(@chosen, bench.current.foothold_count() - 1)

pub live target = bench.current.target_at(@foothold)
pub live attempts = bench.strides.map(plan => plan.attempts[@foothold])

// At a foothold that follows on, each method has a different one.
pub fn starting_pose(method: Method) -> Leg {
  @attempts.first_where(run => run.method == method)?.start else panic("each method has an attempt")
}

pub fn select(next: Size) {
  bench.drop_draft()
  playback.stop_walking()
  if next != @foothold { playback.follow_new_setup() }
  @chosen = next
}

// Bending rewinds, so that the leg that moves is the one that's being bent.
// A bend that turns nothing leaves a foothold following on.
pub fn preview_bend(from: Leg, to: Leg) {
  playback.rewind()
  bench.preview(if to == from { bench.current } else { bench.current.with_start(@foothold, to) })
}

pub fn add_foothold() {
  before = @foothold
  bench.apply(bench.current.with_foothold_after(before))
  select(before + 1)
}

// The one that takes its number is selected, or else the last.
pub fn remove_foothold() {
  bench.apply(bench.current.without_foothold(@foothold))
  select(@foothold)
}
