// The damping of least squares.
import ../rules/methods
import ../rules/setup { Setup }
import ../state/bench
import ./editor_parts { Hint, Section }
import ./number_field { WholeField }

pub view DampingField() {
  <Section title="Damping">
    <div class="damping">
      <Hint>
        "For damped least squares. Too little twitches near a straight knee, and too much creeps."
      </Hint>
      <WholeField
        label="λ, mm"
        field={:damping}
        shown={bench.current.damping}
        bounds={(methods.least_damping, methods.most_damping)}
        on.enter={bench.apply(Setup { ..bench.current, damping: value })}
      />
    </div>
  </Section>
}
