// Each joint's length, limits and starting angle.
import icons { Icon }
import ../drawing/words
import ../rules/landing
import ../rules/leg { Segment }
import ../state/bench
import ../state/entries
import ../state/selection
import ./editor_parts { Hint, JointRow, Section }
import ./number_field { MmField, WholeField }

const any_angle = (-leg.half_turn, leg.half_turn)

pub view LegFields() {
  live count = bench.current.joint_count()

  <Section title="Leg">
    <Hint>
      "At 0° the hip points straight down, and any other joint is straight. Positive is counterclockwise."
    </Hint>
    for joint, segment in bench.current.segments key joint {
      <JointFields
        joint={joint}
        segment={segment}
        angle={landing.angles_for(selection.starting_pose(:dls))[joint]}
      />
    }
    <div class="row">
      <button
        class="small"
        disabled={@count == leg.most_segments}
        on.click={bench.apply(bench.current.with_extra_segment())}
      >
        <Icon name={icons.plus}/>"Add a joint"
      </button>
      <button
        class="small ghost"
        disabled={@count == leg.fewest_segments}
        on.click={bench.apply(bench.current.without_last_segment())}
      >
        "Remove the {words.joint_name(@count - 1)}"
      </button>
    </div>
  </Section>
}

view JointFields(joint: Int, segment: Segment, angle: Int) {
  live title = words.joint_title(joint)

  fn bend_to(degrees: Int) {
    pose = selection.starting_pose(:dls)
    selection.preview_bend(pose, pose.with_angle(joint, degrees))
  }

  // A notice quotes a limit or a zero's travel, which Undo or an example may replace.
  task withdraw_stale_notice {
    restart on segment.low, segment.high, segment.servo_zero

    entries.withdraw_notice(:minimum(joint))
    entries.withdraw_notice(:maximum(joint))
  }

  <JointRow title={@title} class="joint" aria-label={@title}>
    if segment.is_narrowed() {
      <p class="narrowed">
        "The {words.joint_name(joint)}’s servo holds it to {segment.lowest()}° to {segment.highest()}°."
      </p>
    }
    <MmField
      label="Length, mm"
      field={:length(joint)}
      shown={segment.length}
      bounds={(leg.shortest, leg.longest)}
      on.enter={bench.apply(bench.current.with_length(joint, value))}
    />
    <WholeField
      label="Min °"
      field={:minimum(joint)}
      shown={segment.low}
      bounds={any_angle}
      on.enter={entries.enter(joint, :minimum(value))}
    />
    <WholeField
      label="Max °"
      field={:maximum(joint)}
      shown={segment.high}
      bounds={any_angle}
      on.enter={entries.enter(joint, :maximum(value))}
    />
    <label class="start-angle">
      "Starts at"
      <input
        aria-label="{@title} starts at"
        type="range"
        min={segment.lowest()}
        max={segment.highest()}
        value={angle}
        on.input={bend_to(value)}
        on.change={bench.keep_draft()}
        // A thumb that comes back to where it began fires no change, but has still bent the pose.
        on.pointerup={bench.keep_draft()}
        on.pointercancel={bench.drop_draft()}
      />
      <b>"{angle}°"</b>
    </label>
  </JointRow>
}
