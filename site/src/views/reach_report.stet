// Says whether the target can be reached at all.
import icons { Icon }
import ../drawing/words
import ../rules/landing
import ../rules/leg { Leg, Segment }
import ../rules/stretch
import ../rules/target { Target }
import ../state/bench
import ../state/playback
import ../state/reach
import ../state/selection
import ./readout { CopyButton }

pub view ReachReport() {
  <section class="reach tile" aria-label="Can the target be reached?">
    match reach.finding {
      none => <Verdict headline="Is it within reach?">
        "Let go of the target, and a search will find out."
      </Verdict>
      some(:reachable(_)) if playback.is_walking => <Verdict
        headline="The target is within reach"
        class="yes"
      >
        "Stop the walk to see the pose that the search found."
      </Verdict>
      some(:reachable(_)) => if reach.solution is some(pose) {
        <Reachable pose={pose} aim={selection.target}/>
      }
      some(:unreachable) => <Unreachable segments={bench.current.segments} aim={selection.target}/>
      some(:undecided) => <Verdict headline="Reach is undecided">
        "The search stopped before it had covered every pose, so there may still be one that lands."
      </Verdict>
    }
  </section>
}

view Reachable(pose: Leg, aim: Target) {
  <Verdict headline="The target is within reach" class="yes">
    "A separate search found "
    <b>{words.angles(landing.angles_for(pose))}</b>
    ", which lands {words.distance(landing.miss(pose, aim))} from it. Where a method fails, that pose is drawn in green."
  </Verdict>
  <div class="row">
    <button
      class="small"
      on.click={bench.apply(bench.current.with_start(selection.foothold, pose))}
    >
      "Start from this pose"
    </button>
    <CopyButton pose={pose} target={aim}/>
  </div>
}

view Unreachable(segments: List<Segment>, aim: Target) {
  live length = segments.sum(segment => leg.to_float(segment.length))
  live distance = aim.point().length()

  <Verdict headline="The target is out of reach" class="no">
    "A separate search ruled out every whole-degree pose within the limits"
    if segments.any(segment => segment.is_narrowed()) { " and the servos’ travel" }
    ". "
    if stretch.is_too_far(segments, aim) {
      "The leg is {words.distance(@length)} long, and the target is {words.distance(@distance)} from the hip."
    } else {
      "None of those poses comes within {aim.tolerance} mm of it."
    }
  </Verdict>
}

view Verdict(headline: Str, children: view(), ...div) {
  <div class="verdict" ...>
    <h2><Icon name={icons.radar}/>{headline}</h2>
    <p>children()</p>
  </div>
}
