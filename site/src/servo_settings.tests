// Entering each joint's servo settings, and keeping them.
import test_tabs { css, open_tab, role }
import ./helpers/fields { enter, refusal, settings, unfold_servos }
import ./helpers/opening { open_mounted }
import ./helpers/reading { text }
import ./rules/examples { Example }

with test_tabs

test "the examples have blank zeros, and aren't reversed" {
  tab = open_mounted()
  for example in Example.all {
    tab.click(example.title)
    expect settings(tab) == "blank, blank, blank"
  }
}

test "a zero that isn't a whole number from 0 to 180 is refused, and isn't a step to undo" {
  tab = open_mounted()
  for entry in ["181", "-1", "90.5", "9-", "e", "ninety", "1e2", "99999999999999999999"] {
    enter(tab, "Hip servo zero", entry)
    expect refusal(tab, ".mounting")
      == "Hip servo zero has to be a whole number from 0 to 180, or blank."
    expect settings(tab) == "90, 160, 90 reversed"
  }

  tab.click("Undo")
  expect settings(tab) == "90, 160, 90"
}

test "a zero may be 0, 180 or blank, and a blank comes back after a refusal" {
  tab = open_mounted()
  for (entry, shown) in [("0", "0"), (" 180 ", "180"), ("", "blank"), ("-", "blank")] {
    enter(tab, "Ankle servo zero", entry)
    expect settings(tab) == "90, 160, {shown} reversed"
    expect tab.count(css(".mounting [role=alert]")) == (if entry == "-" { 1 } else { 0 })
  }
}

test "either setting makes an example's leg my own, which a reload and another tab have" {
  (tab, other) = (open_tab("/"), open_tab("/"))
  unfold_servos(tab)
  expected = if each(true, false) {
    enter(tab, "Knee servo zero", "0")
    "blank, 0, blank"
  } else {
    tab.click("Knee reversed")
    "blank, blank reversed, blank"
  }

  expect text(tab, ".examples [aria-pressed=true]") == "My leg" and settings(other) == expected
  tab.click("Twitching")
  tab.reload()
  tab.click("My leg")
  expect settings(tab) == expected
}

test "kept legs that differ only in their servos can be told apart" {
  tab = open_mounted()
  for zero in ["80", "70"] {
    tab.click("An easy step")
    enter(tab, "Hip servo zero", zero)
  }

  tab.click("Earlier legs")
  offered = tab.texts(role(:menuitem))
  expect offered == [
    "90.0 mm (-60° to 90°, zero 80), 90.0 mm (-140° to 0°), 45.0 mm (-45° to 75°)",
    "90.0 mm (-60° to 90°, zero 90), 90.0 mm (-140° to 0°, zero 160), 45.0 mm (-45° to 75°, zero 90, reversed)",
  ]
  tab.click(offered[1])
  expect settings(tab) == "90, 160, 90 reversed"
}

test "a new joint has nothing of the one that was removed, and the others keep their zeros" {
  tab = open_mounted()
  for button in ["Remove the ankle", "Add a joint"] { tab.click(button) }
  expect settings(tab) == "90, 160, blank"
}

test "a zero that's refused as the servos are folded away still gets its notice" {
  tab = open_mounted()
  tab.type("Knee servo zero", "200")
  tab.click("Servos")
  expect not tab.is_visible("Hip servo zero")
  expect tab.texts(role(:alert))
    .has("Knee servo zero has to be a whole number from 0 to 180, or blank.")
  expect settings(tab) == "90, 160, 90 reversed"
}
