// The selected foothold's place, the tolerance, and the buttons that add and remove footholds.
import ../rules/setup
import ../rules/target { Offset, Target }
import ../state/bench
import ../state/selection
import ./editor_parts { Hint, Section }
import ./number_field { MmField }

const any_offset = (-target.farthest, target.farthest)

pub view FootholdFields(aim: Target) {
  live title = if bench.has_several {
    "Target: foothold {selection.foothold + 1}"
  } else {
    "Target"
  }

  <Section title={@title}>
    <Hint>"In millimeters, measured from the hip."</Hint>
    <div class="three">
      <MmField
        label="Forward"
        field={:forward}
        shown={aim.forward}
        bounds={any_offset}
        on.enter={set_place(value, aim.down)}
      />
      <MmField
        label="Down"
        field={:down}
        shown={aim.down}
        bounds={any_offset}
        on.enter={set_place(aim.forward, value)}
      />
      // Rounding this up would declare a landing that's outside the tolerance that was typed.
      <MmField
        label="Tolerance"
        field={:tolerance}
        shown={aim.tolerance}
        bounds={(target.tightest, target.loosest)}
        rounding={:down}
        on.enter={bench.apply(bench.current.with_tolerance(value))}
      />
    </div>
    <FootholdButtons/>
  </Section>
}

fn set_place(forward: Offset, down: Offset) {
  bench.apply(bench.current.with_place(selection.foothold, forward, down))
}

view FootholdButtons() {
  live has_own_start = bench.current.own_start(selection.foothold) is not none

  <div class="row footholds">
    <button
      class="small"
      disabled={bench.current.foothold_count() == setup.most_footholds}
      on.click={selection.add_foothold()}
    >
      "Add a foothold"
    </button>
    <button
      class="small ghost"
      disabled={not bench.has_several}
      on.click={selection.remove_foothold()}
    >
      "Remove this foothold"
    </button>
  </div>
  if bench.has_several {
    <div class="origin">
      <Hint>
        if @has_own_start {
          "It has its own starting pose, for both methods."
        } else {
          "It follows on. The sliders show least squares’ starting pose."
        }
      </Hint>
      <button
        class="small"
        disabled={selection.foothold == 0 or not @has_own_start}
        on.click={bench.apply(bench.current.following_on(selection.foothold))}
      >
        "Follow on"
      </button>
    </div>
  }
}
