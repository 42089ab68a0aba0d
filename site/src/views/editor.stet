// The fields for the leg, the target, the damping and the servos.
import icons { Icon }
import ../drawing/words
import ../rules/leg { Segment }
import ../rules/methods
import ../rules/servos
import ../rules/setup { Setup }
import ../rules/target { Offset, Target }
import ../state/bench
import ../state/entries { Field }
import ../state/typing
import ./number_field { MmField, WholeField, WholeOrBlankField }

const any_angle = (-leg.half_turn, leg.half_turn)
const any_offset = (-target.farthest, target.farthest)

pub view Editor() {
  <aside class="editor tile" aria-label="Setup">
    <LegFields/>
    <TargetFields aim={bench.target}/>
    <DampingField/>
    <ServoFields/>
  </aside>
}

view LegFields() {
  live count = bench.current.joint_count()

  <section>
    <h2>"Leg"</h2>
    <p>
      "At 0° the hip points straight down, and any other joint is straight. Positive is counterclockwise."
    </p>
    for joint, segment in bench.current.segments key joint {
      <JointFields
        joint={joint}
        segment={segment}
        angle={servos.angles_for(bench.starting_pose(:dls))[joint]}
      />
    }
    <div class="row">
      <button
        class="small"
        disabled={@count == leg.most_segments}
        on.click={bench.apply(bench.current.with_extra_segment())}
      >
        <Icon name={icons.plus}/>"Add a joint"
      </button>
      <button
        class="small ghost"
        disabled={@count == leg.fewest_segments}
        on.click={bench.apply(bench.current.without_last_segment())}
      >
        "Remove the {words.joint_name(@count - 1)}"
      </button>
    </div>
  </section>
}

view JointFields(joint: Int, segment: Segment, angle: Int) {
  live title = words.joint_title(joint)

  fn bend_to(degrees: Int) {
    pose = bench.starting_pose(:dls)
    bench.preview_bend(pose, pose.with_angle(joint, degrees))
  }

  // A notice quotes a limit or a zero's travel, which Undo or an example may replace.
  task withdraw_stale_notice {
    restart on segment.low, segment.high, segment.servo_zero

    entries.withdraw_notice(:minimum(joint))
    entries.withdraw_notice(:maximum(joint))
  }

  <div class="joint" role="group" aria-label={@title}>
    <h3>{@title}</h3>
    if segment.is_narrowed() {
      <p class="narrowed">
        "The {words.joint_name(joint)}’s servo holds it to {segment.lowest()}° to {segment.highest()}°."
      </p>
    }
    <MmField
      label="Length, mm"
      field={:length(joint)}
      shown={segment.length}
      bounds={(leg.shortest, leg.longest)}
      on.enter={bench.apply(bench.current.with_length(joint, value))}
    />
    <WholeField
      label="Min °"
      field={:minimum(joint)}
      shown={segment.low}
      bounds={any_angle}
      on.enter={entries.enter(joint, :minimum(value))}
    />
    <WholeField
      label="Max °"
      field={:maximum(joint)}
      shown={segment.high}
      bounds={any_angle}
      on.enter={entries.enter(joint, :maximum(value))}
    />
    <label class="start-angle">
      "Starts at"
      <input
        aria-label="{@title} starts at"
        type="range"
        min={segment.lowest()}
        max={segment.highest()}
        value={angle}
        on.pointerdown={typing.finish()}
        on.input={bend_to(value)}
        on.change={bench.keep_draft()}
        // A thumb that comes back to where it began fires no change, but has still bent the pose.
        on.pointerup={bench.keep_draft()}
        on.pointercancel={bench.drop_draft()}
      />
      <b>"{angle}°"</b>
    </label>
  </div>
}

view TargetFields(aim: Target) {
  <section>
    <h2>
      if bench.has_several { "Target: foothold {bench.selected + 1}" } else { "Target" }
    </h2>
    <p>"In millimeters, measured from the hip."</p>
    <div class="three">
      <MmField
        label="Forward"
        field={:forward}
        shown={aim.forward}
        bounds={any_offset}
        on.enter={set_place(value, aim.down)}
      />
      <MmField
        label="Down"
        field={:down}
        shown={aim.down}
        bounds={any_offset}
        on.enter={set_place(aim.forward, value)}
      />
      // Rounding this up would declare a landing that's outside the tolerance that was typed.
      <MmField
        label="Tolerance"
        field={:tolerance}
        shown={aim.tolerance}
        bounds={(target.tightest, target.loosest)}
        rounding={:down}
        on.enter={bench.apply(bench.current.with_tolerance(value))}
      />
    </div>
    <FootholdButtons/>
  </section>
}

fn set_place(forward: Offset, down: Offset) {
  bench.apply(bench.current.with_place(bench.selected, forward, down))
}

view FootholdButtons() {
  live has_own_start = bench.current.own_start(bench.selected) is not none

  <div class="row footholds">
    <button
      class="small"
      disabled={bench.current.foothold_count() == setup.most_footholds}
      on.click={bench.add_foothold()}
    >
      "Add a foothold"
    </button>
    <button class="small ghost" disabled={not bench.has_several} on.click={bench.remove_foothold()}>
      "Remove this foothold"
    </button>
  </div>
  if bench.has_several {
    <div class="origin">
      <p>
        if @has_own_start {
          "It has its own starting pose, for both methods."
        } else {
          "It follows on. The sliders show least squares’ starting pose."
        }
      </p>
      <button
        class="small"
        disabled={bench.selected == 0 or not @has_own_start}
        on.click={bench.apply(bench.current.following_on(bench.selected))}
      >
        "Follow on"
      </button>
    </div>
  }
}

view DampingField() {
  <section>
    <h2>"Damping"</h2>
    <div class="damping">
      <p>
        "For damped least squares. Too little twitches near a straight knee, and too much creeps."
      </p>
      <WholeField
        label="λ, mm"
        field={:damping}
        shown={bench.current.damping}
        bounds={(methods.least_damping, methods.most_damping)}
        on.enter={bench.apply(Setup { ..bench.current, damping: value })}
      />
    </div>
  </section>
}

view ServoFields() {
  <div class="servo-settings">
    <details>
      <summary>"Servos"</summary>
      <p>
        "A zero is the number that puts its joint at 0°. Copies add the angle to it, or subtract that if the servo is reversed. Leave it blank to copy just the angle."
      </p>
      for joint, segment in bench.current.segments key joint {
        <Mounting joint={joint} segment={segment}/>
      }
    </details>
    // Folding the fields away enters what was typed in one, which may be refused.
    <div class="when-folded">
      for joint in 0..bench.current.joint_count() {
        <number_field.Notice field={:servo_zero(joint)}/>
      }
    </div>
  </div>
}

view Mounting(joint: Int, segment: Segment) {
  live title = words.joint_title(joint)

  <div class="mounting" role="group" aria-label="{@title} servo">
    <h3>{@title}</h3>
    <WholeOrBlankField
      label="Servo zero"
      field={:servo_zero(joint)}
      shown={segment.servo_zero}
      bounds={(0, leg.highest_servo_number)}
      on.enter={entries.enter(joint, :servo_zero(value))}
    />
    <label class="reversed">
      <input
        type="checkbox"
        aria-label={Field.reversed(joint).title()}
        checked={segment.is_reversed}
        on.change={entries.enter(joint, :reversed(checked))}
      />
      "Reversed"
    </label>
    <number_field.Notice field={:reversed(joint)}/>
  </div>
}
