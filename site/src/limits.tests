import test_tabs { BrowserTab, css, open_tab }
import ./reading { enter, text }

with test_tabs

// A joint's minimum, maximum and starting angle.
fn joint(tab: BrowserTab, title: Str) -> Text {
  ["minimum", "maximum", "starts at"].map(field => tab.value("{title} {field}")).join(" ")
}

// The notice that's among a joint's fields.
fn notice(tab: BrowserTab, title: Str) -> Text {
  text(tab, ".joint[aria-label={title}] [role=alert]")
}

fn ending(tab: BrowserTab, panel: Str) -> Text {
  tab.click(css("{panel} .copy"))
  "{text(tab, "{panel} .remark h3")} at {reading.clipboard(tab)}"
}

test "a minimum that's typed without its minus sign is refused, and leaves the maximum alone" {
  tab = open_tab("/")
  enter(tab, "Knee minimum", "140")
  expect joint(tab, "Knee") == "-140 0 -50"
  expect notice(tab, "Knee")
    == "Knee minimum can’t be above the knee’s maximum of 0°. Change that one first."
  expect tab.is_disabled("Undo") and tab.is_disabled("My leg")

  enter(tab, "Knee minimum", "-140")
  expect notice(tab, "Knee") == ""
  expect ending(tab, ".ccd") == "Landed in 13 steps at 28, 0, 48"
  expect ending(tab, ".dls") == "Landed in 9 steps at 54, -40, 37"
}

test "a maximum that's below the minimum is refused when its field is left" {
  tab = open_tab("/")
  tab.type("Hip maximum", "-61")
  tab.focus("Forward")
  expect joint(tab, "Hip") == "-60 90 -10"
  expect notice(tab, "Hip")
    == "Hip maximum can’t be below the hip’s minimum of -60°. Change that one first."

  tab.reload()
  expect joint(tab, "Hip") == "-60 90 -10"
}

test "equal limits lock a joint, and a refusal after that isn't a step to undo" {
  tab = open_tab("/")
  enter(tab, "Knee minimum", "0")
  expect joint(tab, "Knee") == "0 0 0"
  expect ending(tab, ".ccd") == "Landed in 13 steps at 28, 0, 48"
  expect ending(tab, ".dls") == "Landed in 8 steps at 29, 0, 47"

  for (field, entry) in [("Knee minimum", "1"), ("Knee maximum", "-1")] {
    enter(tab, field, entry)
    expect joint(tab, "Knee") == "0 0 0" and notice(tab, "Knee").starts_with("{field} can’t be")
  }

  tab.click("Undo")
  expect joint(tab, "Knee") == "-140 0 -50" and tab.is_disabled("Undo")
}

test "a range that's beyond the old one is entered from its far end" {
  tab = open_tab("/")
  enter(tab, "Knee maximum", "100")
  enter(tab, "Knee minimum", "10")
  expect joint(tab, "Knee") == "10 100 10" and notice(tab, "Knee") == ""
  expect ending(tab, ".ccd") == "Landed in 96 steps at 16, 43, -21"
  expect ending(tab, ".dls") == "Landed in 4 steps at 19, 20, 33"
}
