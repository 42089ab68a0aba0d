// The fields for the leg, the target and the damping.
import icons { Icon }
import ../drawing/words
import ../rules/leg { Degrees, Segment }
import ../rules/methods
import ../rules/servos
import ../rules/setup { Setup }
import ../rules/target { Target }
import ../state/bench
import ../state/dragging
import ./number_field { MmField, WholeField }

const any_angle = (-leg.half_turn, leg.half_turn)
const any_offset = (-target.farthest, target.farthest)

pub view Editor() {
  <aside class="editor tile" aria-label="Setup">
    <LegFields/>
    <TargetFields aim={bench.current.target}/>
    <DampingField/>
  </aside>
}

view LegFields() {
  live count = bench.current.start.joint_count()

  <section>
    <h2>"Leg"</h2>
    <p>
      "At 0° the hip points straight down, and any other joint is straight. Positive is counterclockwise."
    </p>
    for joint, segment in bench.current.start.segments key joint {
      <JointFields
        joint={joint}
        segment={segment}
        angle={servos.angles_for(bench.current.start)[joint]}
      />
    }
    <div class="row">
      <button
        class="small"
        disabled={@count == leg.most_segments}
        on.click={bench.apply(bench.current.with_extra_segment())}
      >
        <Icon name={icons.plus}/>"Add a joint"
      </button>
      <button
        class="small ghost"
        disabled={@count == leg.fewest_segments}
        on.click={bench.apply(bench.current.without_last_segment())}
      >
        "Remove the {words.joint_name(@count - 1)}"
      </button>
    </div>
  </section>
}

view JointFields(joint: Int, segment: Segment, angle: Int) {
  live title = words.joint_title(joint)

  fn enter_minimum(low: Degrees) {
    match bench.current.with_low_limit(joint, low) {
      some(next) => bench.apply(next)
      none => number_field.refuse(
        "{@title} minimum",
        "can’t be above the {words.joint_name(joint)}’s maximum of {segment.high}°. Change that one first.",
      )
    }
  }

  fn enter_maximum(high: Degrees) {
    match bench.current.with_high_limit(joint, high) {
      some(next) => bench.apply(next)
      none => number_field.refuse(
        "{@title} maximum",
        "can’t be below the {words.joint_name(joint)}’s minimum of {segment.low}°. Change that one first.",
      )
    }
  }

  // A notice quotes a limit, which Undo or an example may replace.
  task withdraw_stale_notice {
    restart on segment.low, segment.high

    for limit in ["minimum", "maximum"] { number_field.withdraw_notice("{@title} {limit}") }
  }

  <div class="joint" role="group" aria-label={@title}>
    <h3>{@title}</h3>
    <MmField
      label="Length, mm"
      name="{@title} segment length"
      shown={segment.length}
      bounds={(leg.shortest, leg.longest)}
      on.enter={bench.apply(bench.current.with_length(joint, value))}
    />
    <WholeField
      label="Min °"
      name="{@title} minimum"
      shown={segment.low}
      bounds={any_angle}
      on.enter={enter_minimum(value)}
    />
    <WholeField
      label="Max °"
      name="{@title} maximum"
      shown={segment.high}
      bounds={any_angle}
      on.enter={enter_maximum(value)}
    />
    <label class="start-angle">
      "Starts at"
      <input
        aria-label="{@title} starts at"
        type="range"
        min={segment.low}
        max={segment.high}
        value={angle}
        on.pointerdown={dragging.finish_typing()}
        on.input={bench.preview_bend(
          bench.current.with_start(0, bench.current.start.with_angle(joint, value))
        )}
        on.change={bench.keep_draft()}
        on.pointercancel={bench.drop_draft()}
      />
      <b>"{angle}°"</b>
    </label>
  </div>
}

view TargetFields(aim: Target) {
  <section>
    <h2>"Target"</h2>
    <p>"In millimeters, measured from the hip."</p>
    <div class="three">
      <MmField
        label="Forward"
        shown={aim.forward}
        bounds={any_offset}
        on.enter={set_target(Target { ..aim, forward: value })}
      />
      <MmField
        label="Down"
        shown={aim.down}
        bounds={any_offset}
        on.enter={set_target(Target { ..aim, down: value })}
      />
      // Rounding this up would declare a landing that's outside the tolerance that was typed.
      <MmField
        label="Tolerance"
        shown={aim.tolerance}
        bounds={(target.tightest, target.loosest)}
        rounding={:down}
        on.enter={set_target(Target { ..aim, tolerance: value })}
      />
    </div>
  </section>
}

fn set_target(aim: Target) { bench.apply(Setup { ..bench.current, target: aim }) }

view DampingField() {
  <section>
    <h2>"Damping"</h2>
    <p>
      "For damped least squares. Too little twitches near a straight knee, and too much creeps."
    </p>
    <div class="three">
      <WholeField
        label="λ, mm"
        name="Damping λ"
        shown={bench.current.damping}
        bounds={(methods.least_damping, methods.most_damping)}
        on.enter={bench.apply(Setup { ..bench.current, damping: value })}
      />
    </div>
  </section>
}
