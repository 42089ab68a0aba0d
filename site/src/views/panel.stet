// All that's shown of one method.
import ../drawing/commentary
import ../rules/attempt { Attempt, Outcome }
import ../rules/methods { Method }
import ../rules/stride
import ../rules/walk { Pace }
import ../state/bench
import ../state/framing
import ../state/playback
import ../state/reach
import ./handles { Handles }
import ./readout { Readout, WalkReadout }
import ./scene { Scene }

pub view Panel(run: Attempt) {
  <section class="panel tile {run.method.name}" aria-label={run.method.title}>
    <header>
      <hgroup><h2>{run.method.title}</h2><p>{run.method.habit}</p></hgroup>
      if playback.is_walking {
        <span class="badge">"Walking"</span>
      } else {
        <Badge outcome={run.outcome_at(playback.step)}/>
      }
    </header>
    <div class="picture">
      <p class="hint">"Drag the green target, or a square to bend the starting pose."</p>
      <Handles method={run.method}>
        <Scene run={run} step={playback.step} progress={playback.progress} camera={framing.camera}/>
      </Handles>
    </div>
    if playback.pace is some(pace) {
      <WalkReport method={run.method} pace={pace}/>
    } else {
      <AttemptReport run={run}/>
    }
  </section>
}

view AttemptReport(run: Attempt) {
  live remark = commentary.remark(run, playback.step)

  <div class="remark" aria-live={if playback.is_playing { "off" } else { "polite" }}>
    <h3>{@remark.headline}</h3>
    <p class="detail">
      {@remark.detail}
      if commentary.advice(run, playback.step, reach.finding) is some(advice) { " {advice}" }
    </p>
    if run.has_failed_at(playback.step) {
      <p class="caveat muted">"This doesn’t show that the target is out of reach."</p>
    }
  </div>
  <Readout pose={run.pose_at(playback.step)} target={run.target}/>
}

// No pose of a walk is judged, or offered for copying.
view WalkReport(method: Method, pace: Pace) {
  live plan = stride.of_method(bench.strides, method)
  live ends = pace.ends(@plan)

  <div class="remark">
    <h3>"Walking from foothold {@ends.0 + 1} to {@ends.1 + 1}"</h3>
    <p class="detail">
      "Every joint turns evenly from one row to the next. The line is the foot’s whole path, and shows where it would scuff."
    </p>
  </div>
  <WalkReadout pose={walk.pose_at(@plan, pace)}/>
}

pub view Badge(outcome: read Outcome?) {
  match outcome {
    none => <span class="badge">"Reaching"</span>
    some(:landed) => <span class="badge success">"Landed"</span>
    some(:stalled(_)) => <span class="badge danger">"Stalled"</span>
    some(:out_of_steps) => <span class="badge warning">"Stopped"</span>
  }
}
