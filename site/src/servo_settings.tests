// Entering each joint's servo settings, and keeping them.
import test_tabs { css, open_tab }
import ./helpers/fields { enter, settings, unfold_servos }
import ./helpers/opening { open_mounted }
import ./helpers/reading { text }
import ./rules/examples { Example }

with test_tabs

test "the examples have blank zeros, and aren't reversed" {
  tab = open_mounted()
  for example in Example.all {
    tab.click(example.title)
    expect settings(tab) == "blank, blank, blank"
  }
}

test "a zero may be 0, 180 or blank, and a blank comes back after a refusal" {
  tab = open_mounted()
  for (entry, shown) in [("0", "0"), (" 180 ", "180"), ("", "blank"), ("-", "blank")] {
    enter(tab, "Ankle servo zero", entry)
    expect settings(tab) == "90, 160, {shown} reversed"
    expect tab.count(css(".mounting [role=alert]")) == (if entry == "-" { 1 } else { 0 })
  }
}

test "either setting makes an example's leg my own, which a reload and another tab have" {
  (tab, other) = (open_tab("/"), open_tab("/"))
  unfold_servos(tab)
  expected = if each(true, false) {
    enter(tab, "Knee servo zero", "0")
    "blank, 0, blank"
  } else {
    tab.click("Knee reversed")
    "blank, blank reversed, blank"
  }

  expect text(tab, ".examples [aria-pressed=true]") == "My leg" and settings(other) == expected
  tab.click("Twitching")
  tab.reload()
  tab.click("My leg")
  expect settings(tab) == expected
}

test "a new joint has nothing of the one that was removed, and the others keep their zeros" {
  tab = open_mounted()
  for button in ["Remove the ankle", "Add a joint"] { tab.click(button) }
  expect settings(tab) == "90, 160, blank"
}
