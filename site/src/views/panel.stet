// All that's shown of one method.
import ../rules/attempt { Attempt }
import ../state/bench
import ../state/playback
import ./scene { Scene }

pub view Panel(run: Attempt) {
  <section class="panel tile {run.method.name}" aria-label={run.method.title}>
    <header>
      <hgroup><h2>{run.method.title}</h2><p>{run.method.habit}</p></hgroup>
    </header>
    <Scene run={run} step={playback.step} progress={playback.progress} camera={bench.framing}/>
  </section>
}
