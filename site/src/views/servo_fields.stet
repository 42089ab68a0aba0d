// Each servo's zero and direction, which are folded away at first.
import ../drawing/words
import ../rules/leg { Segment }
import ../state/bench
import ../state/entries { Field }
import ./editor_parts { Hint, JointRow }
import ./number_field { WholeOrBlankField }

pub view ServoFields() {
  <div class="servo-settings">
    <details>
      <summary>"Servos"</summary>
      <Hint>
        "A zero is the number that puts its joint at 0°. Copies add the angle to it, or subtract that if the servo is reversed. Leave it blank to copy just the angle."
      </Hint>
      for joint, segment in bench.current.segments key joint {
        <Mounting joint={joint} segment={segment}/>
      }
    </details>
    // Folding the fields away enters what was typed in one, which may be refused.
    <div class="when-folded">
      for joint in 0..bench.current.joint_count() {
        <number_field.Notice field={:servo_zero(joint)}/>
      }
    </div>
  </div>
}

view Mounting(joint: Int, segment: Segment) {
  live title = words.joint_title(joint)

  <JointRow title={@title} class="mounting" aria-label="{@title} servo">
    <WholeOrBlankField
      label="Servo zero"
      field={:servo_zero(joint)}
      shown={segment.servo_zero}
      bounds={(0, leg.highest_servo_number)}
      on.enter={entries.enter(joint, :servo_zero(value))}
    />
    <label class="reversed">
      <input
        type="checkbox"
        aria-label={Field.reversed(joint).title()}
        checked={segment.is_reversed}
        on.change={entries.enter(joint, :reversed(checked))}
      />
      "Reversed"
    </label>
    <number_field.Notice field={:reversed(joint)}/>
  </JointRow>
}
