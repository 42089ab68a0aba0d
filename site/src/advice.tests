// What the page suggests after each way to fail.
import test_tabs { css, open_tab }
import ./helpers/fields { enter }
import ./helpers/opening { open_with }
import ./helpers/pointers { hold }
import ./helpers/reading { text }
import ./rules/examples { Example }
import ./rules/methods { Damping }
import ./rules/point { Point }
import ./rules/samples { random_setup }
import ./rules/setup { Setup }
import ./rules/target { Offset, Target, Tolerance }

with test_tabs

const in_line =
  "The leg lies along the line to the target, so every joint can only swing the foot sideways."

test "a straight knee is told to bend only while the target is within reach" {
  tab = open_tab("/")
  tab.click("Straight knee")
  enter(tab, "Down", "300")
  expect text(tab, ".reach h2") == "The target is out of reach"
  for panel in [".ccd", ".dls"] {
    expect text(tab, "{panel} .remark h3") == "Stalled by a straight knee"
    expect text(tab, "{panel} .miss") == "75.0 mm" and text(tab, "{panel} .detail") == in_line
    expect text(tab, "{panel} .caveat") == "This doesn’t show that the target is out of reach."
  }

  enter(tab, "Down", "200")
  expect text(tab, ".reach h2") == "The target is within reach"
  for panel in [".ccd", ".dls"] {
    expect text(tab, "{panel} .detail") == "{in_line} Try bending the starting pose off that line."
  }
}

test "a stall at the limits names them, and advises nothing for a target that's ruled out" {
  tab = open_tab("/")
  enter(tab, "Forward", "0")
  enter(tab, "Down", "40")
  expect text(tab, ".reach h2") == "The target is out of reach" and tab.count(css(".caveat")) == 2
  expect text(tab, ".ccd .gauge b") == "68° | -140° | 75°"
  expect text(tab, ".dls .gauge b") == "90° | -140° | 75°"
  expect text(tab, ".ccd .detail")
    == "It’s pushing against the knee’s -140° and the ankle’s 75°, and never backs off to find another way."
  expect text(tab, ".dls .detail")
    == "It’s pushing against the hip’s 90°, the knee’s -140° and the ankle’s 75°, and never backs off to find another way."
}

const another_pose = "Try another starting pose."
const pose_or_damping = "Try another starting pose, or change the damping."

fn aimed(
  example: Example,
  forward: Offset,
  down: Offset,
  tolerance: Tolerance,
  damping: Damping,
) -> Setup {
  Setup(example.setup().first_start(), Target { forward, down, tolerance }, damping)
}

// A way to fail and its advice, with one setup that's within reach and one that isn't.
type Failure { panel: Text, headline: Text, advice: Text, within: Setup, beyond: Setup }

const failures: List<Failure> = [
  Failure {
    panel: ".dls",
    headline: "Stalled by a straight knee",
    advice: "Try bending the starting pose off that line.",
    within: Example.straight_knee.setup(),
    beyond: aimed(:easy_step, 130.0, 190.0, 2.0, 30),
  },
  Failure {
    panel: ".dls",
    headline: "Stalled by joint limits",
    advice: another_pose,
    within: Example.against_limits.setup(),
    beyond: aimed(:easy_step, 130.0, 40.0, 2.0, 30),
  },
  Failure {
    panel: ".dls",
    headline: "Stalled by rounding",
    advice: another_pose,
    within: Example.lost_in_rounding.setup(),
    beyond: aimed(:easy_step, 170.0, 100.0, 0.1, 30),
  },
  Failure {
    panel: ".dls",
    headline: "Stalled in a twitch",
    advice: "Try more damping.",
    within: Setup { ..random_setup(142), damping: 1 },
    beyond: Example.twitching.setup(),
  },
  Failure {
    panel: ".dls",
    headline: "Stalled as its moves faded",
    advice: pose_or_damping,
    within: aimed(:easy_step, 130.0, 170.0, 2.0, 1000),
    beyond: aimed(:twitching, 224.0, 30.0, 0.1, 1000),
  },
  Failure {
    panel: ".dls",
    headline: "Stopped after 300 steps",
    advice: pose_or_damping,
    within: aimed(:easy_step, 130.0, 170.0, 2.0, 500),
    beyond: aimed(:easy_step, 130.0, 190.0, 2.0, 500),
  },
  Failure {
    panel: ".ccd",
    headline: "Stopped after 300 steps",
    advice: another_pose,
    within: aimed(:twitching, 130.0, 170.0, 0.1, 30),
    beyond: aimed(:easy_step, -100.0, 224.0, 2.0, 30),
  },
]

test "every way to fail has its advice, unless the target is ruled out" {
  set_time_limit(120s)
  (failure, is_within) = (each(failures), each(true, false))
  tab = open_with(if is_within { failure.within } else { failure.beyond })
  expect text(tab, ".reach h2")
    == "The target is {if is_within { "within" } else { "out of" }} reach"
  expect text(tab, "{failure.panel} .remark h3") == failure.headline
  expect tab.is_visible(css("{failure.panel} .caveat"))

  // The cause is one sentence, and only advice comes after it.
  (cause, advice) = text(tab, "{failure.panel} .detail").cut_text(". ")
  expect not cause.is_empty()
  expect if is_within { advice == failure.advice } else { advice is none }
}

test "the advice stays while a dragged target hasn't been searched" {
  tab = open_tab("/")
  tab.click("Twitching")
  hold(tab, :mouse, css(".dls .stage"), at: Point { x: 5.0, y: 5.0 })
  expect text(tab, ".reach h2") == "Is it within reach?"
  expect tab.count(css(".caveat")) == 2
  expect tab.texts(css(".detail")).all(detail => detail.contains(". Try "))

  tab.pointer_up()
  expect text(tab, ".reach h2") == "The target is out of reach"
  expect tab.count(css(".caveat")) == 2 and not text(tab, ".detail").contains("Try")
}
