// Reads the page back while it plays, for each example and for random legs.
import test_tabs { BrowserTab, wait }
import ./helpers/auditing { DrawnJoint, audit, drawn_joints }
import ./helpers/opening { open_with }
import ./helpers/reading { gauges, panels, text }
import ./rules/examples { Example }
import ./rules/samples { random_setup }
import ./rules/setup { Setup }

with test_tabs

type Frame { panel: Text, step: Int, joints: List<DrawnJoint> }

// The two numbers in "Step 3 of 13".
fn step_and_last(tab: BrowserTab) -> (Int, Int) {
  numbers = text(tab, ".count").words().list().filter_map(word => word.to_int())
  (numbers[0], numbers[1])
}

fn audit_setup(tab: BrowserTab, given: Setup) { audit(tab, given.segments, given.target_at(0)) }

// Scrubs to the steps on either side of a frame. Their gauges may be half a degree off.
fn expect_between_steps(tab: BrowserTab, frame: Frame) {
  (_, last) = step_and_last(tab)
  tab.type("Step shown", "{frame.step}")
  from = gauges(tab, frame.panel)
  tab.type("Step shown", "{min(frame.step + 1, last)}")
  to = gauges(tab, frame.panel)
  for joint, drawn in frame.joints {
    expect drawn.is_within(min(from[joint], to[joint]) - 0.5, max(from[joint], to[joint]) + 0.5)
  }
}

// Looks at the end, the start, and frames of the first few moves, which are the largest.
fn watch(tab: BrowserTab, given: Setup) {
  tab.set_frame_rate(20)
  audit_setup(tab, given)

  tab.press("r")
  audit_setup(tab, given)
  for panel in panels {
    expect gauges(tab, panel) == given.first_start().ticks.map(ticks => F64(ticks) / 1000.0)
  }

  if tab.is_disabled("Play") {
    expect text(tab, ".panel .badge") == "Landed | Landed"
    return
  }

  tab.click("Play")
  var frames = List<Frame>()
  for _ in 0..5 {
    wait(650ms)
    audit_setup(tab, given)
    (step, _) = step_and_last(tab)
    for panel in panels {
      frames.push(Frame { panel, step, joints: drawn_joints(tab, "{panel} .bones") })
    }
  }

  for frame in frames { expect_between_steps(tab, frame) }
}

test "each example keeps the rules as it plays" {
  set_time_limit(120s)
  given = each(Example.all).setup()
  watch(open_with(given), given)
}

test "a random leg keeps the rules as it plays, and no stall puts its target out of reach" {
  set_time_limit(120s)
  seed = each(0..16)
  given = random_setup(seed)
  tab = open_with(given)

  // One leg has four joints, is 3 m long and has to land within 0.1 mm, which uses up the search's
  // budget.
  finding = if seed == 14 { "Reach is undecided" } else { "The target is within reach" }
  expect text(tab, ".reach h2") == finding
  watch(tab, given)
}
