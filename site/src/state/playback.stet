// Which step of the attempts is showing. Both methods go through their steps together, or
// else both walk their strides.
import ../rules/leg { Fraction }
import ../rules/walk { Pace }
import ./selection

// The end is a place of its own, so that the legs can stay there as the target is dragged about.
type Playhead = at(Size) | end

var playhead = Playhead.end
pub var is_playing = false

// How much of the coming move has been played.
pub var progress: Fraction = 0.0

// It's none unless the legs are walking.
pub var pace: Pace? = none
pub live is_walking = @pace is not none

const pace_milliseconds = 1200.0

pub live last_step: Size = selection.attempts.map(run => run.step_count()).max() else 0
pub live step: Size = if @playhead is :at(chosen) { min(chosen, @last_step) } else { @last_step }

pub fn go_to(chosen: Size) {
  stop_at(if chosen >= @last_step { :end } else { :at(chosen) })
}

pub fn rewind() { stop_at(:at(0)) }
pub fn step_back() { stop_at(:at(max(@step - 1, 0))) }
pub fn step_forward() { go_to(@step + 1) }
pub fn skip_to_end() { stop_at(:end) }

pub fn play_or_pause() {
  stop_walking()
  if @is_playing {
    go_to(@step)
  } else {
    if @step == @last_step { rewind() }
    @is_playing = true
  }
}

pub fn start_walking() {
  if @is_playing { go_to(@step) }
  @pace = Pace {}
}

pub fn stop_walking() { @pace = none }

// A step in the middle of the old attempts means nothing in the new ones.
pub fn follow_new_setup() {
  stop_walking()
  if @playhead != :end { rewind() }
}

fn stop_at(place: Playhead) {
  stop_walking()
  (@playhead, @progress, @is_playing) = (place, 0.0, false)
}

task play {
  run while @is_playing

  var last_frame = await Window.next_frame()
  while @step < @last_step {
    now = await Window.next_frame()

    // A hidden tab gets no frames, so a long gap counts as a short one.
    played = @progress + (now - last_frame).clamp(0.0, 50.0) / step_milliseconds(@step)
    last_frame = now
    if played >= 1.0 { (@playhead, @progress) = (:at(@step + 1), 0.0) } else { @progress = played }
  }

  skip_to_end()
}

// The first moves are large and worth watching. A long tail of small ones goes by faster.
fn step_milliseconds(number: Size) -> F64 { 900.0 / (1.0 + F64(number) / 6.0) }

task keep_walking {
  run while @is_walking

  var last_frame = await Window.next_frame()
  loop {
    now = await Window.next_frame()
    Pace { count, fraction } = @pace else return
    walked = fraction + (now - last_frame).clamp(0.0, 50.0) / pace_milliseconds
    last_frame = now
    @pace = if walked >= 1.0 { Pace { count: count + 1 } } else { Pace { count, fraction: walked } }
  }
}
