// All that's shown of one method.
import ../drawing/commentary
import ../rules/attempt { Attempt, Outcome }
import ../state/bench
import ../state/playback
import ../state/reach
import ./handles { Handles }
import ./readout { Readout }
import ./scene { Scene }

pub view Panel(run: Attempt) {
  live remark = commentary.remark(run, playback.step)

  <section class="panel tile {run.method.name}" aria-label={run.method.title}>
    <header>
      <hgroup><h2>{run.method.title}</h2><p>{run.method.habit}</p></hgroup>
      <Badge outcome={run.outcome_at(playback.step)}/>
    </header>
    <div class="picture">
      <p class="hint">"Drag the green target, or a square to bend the starting pose."</p>
      <Handles method={run.method}>
        <Scene run={run} step={playback.step} progress={playback.progress} camera={bench.framing}/>
      </Handles>
    </div>
    <div class="remark" aria-live={if playback.is_playing { "off" } else { "polite" }}>
      <h3>{@remark.headline}</h3>
      <p class="detail">
        {@remark.detail}
        if commentary.advice(run, playback.step, reach.finding) is some(advice) { " {advice}" }
      </p>
      if run.has_failed_at(playback.step) {
        <p class="caveat muted">"This doesn’t show that the target is out of reach."</p>
      }
    </div>
    <Readout pose={run.pose_at(playback.step)} target={run.target}/>
  </section>
}

pub view Badge(outcome: Outcome?) {
  match outcome {
    none => <span class="badge">"Reaching"</span>
    some(:landed) => <span class="badge success">"Landed"</span>
    some(:stalled(_)) => <span class="badge danger">"Stalled"</span>
    some(:out_of_steps) => <span class="badge warning">"Stopped"</span>
  }
}
