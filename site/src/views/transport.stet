// The controls that select a foothold, step, play and rewind its attempts, and walk the stride.
import icons { Icon }
import ../pressing/typing { StartOrStop }
import ../state/bench
import ../state/framing
import ../state/playback
import ../state/selection

pub view Transport() {
  live is_at_start = playback.step == 0 and not playback.is_playing
  live is_at_end = playback.step == playback.last_step

  <section class="transport tile" aria-label="Playback">
    <div class="stride-controls"><FootholdList/><WalkButton/></div>
    <div class="buttons">
      <button class="ghost" disabled={@is_at_start} on.click={playback.rewind()}>
        <Icon name={icons.rotate_ccw}/>"Rewind"
      </button>
      <button
        class="ghost icon"
        aria-label="Step back"
        data-tip="Step back"
        disabled={@is_at_start}
        on.click={playback.step_back()}
      >
        <Icon name={icons.step_back}/>
      </button>
      <StartOrStop
        class="primary"
        disabled={playback.last_step == 0}
        is_running={playback.is_playing}
        on.toggle={playback.play_or_pause()}
      >
        <Icon name={if playback.is_playing { icons.pause } else { icons.play }}/>
        if playback.is_playing { "Pause" } else { "Play" }
      </StartOrStop>
      <button class="ghost" disabled={@is_at_end} on.click={playback.step_forward()}>
        <Icon name={icons.step_forward}/>"Step"
      </button>
      <button
        class="ghost icon"
        aria-label="Skip to the end"
        data-tip="Skip to the end"
        disabled={@is_at_end}
        on.click={playback.skip_to_end()}
      >
        <Icon name={icons.fast_forward}/>
      </button>
    </div>
    <input
      type="range"
      aria-label="Step shown"
      min="0"
      max={playback.last_step}
      value={playback.step}
      on.input={playback.go_to(value)}
    />
    <p class="count number">"Step {playback.step} of {playback.last_step}"</p>
    <label>
      <input
        type="checkbox"
        role="switch"
        checked={framing.is_close_up}
        on.change={framing.toggle_close_up()}
      />
      "Close-up"
    </label>
  </section>
}

view FootholdList() {
  <select
    aria-label="Selected foothold"
    value={selection.foothold}
    on.change={selection.select(value)}
  >
    for foothold in 0..bench.current.foothold_count() {
      <option value={foothold}>"Foothold {foothold + 1}"</option>
    }
  </select>
}

view WalkButton() {
  <StartOrStop
    class="walk"
    disabled={not bench.has_several}
    is_running={playback.is_walking}
    on.toggle={if playback.is_walking { playback.stop_walking() } else { playback.start_walking() }}
  >
    <Icon name={if playback.is_walking { icons.square } else { icons.footprints }}/>
    if playback.is_walking { "Stop" } else { "Walk" }
  </StartOrStop>
}
