import test_tabs { css, open_tab }
import ./reading { enter, text }

with test_tabs

const in_line =
  "The leg lies along the line to the target, so every joint can only swing the foot sideways."

test "a straight knee is told to bend only while the target is within reach" {
  tab = open_tab("/")
  tab.click("Straight knee")
  enter(tab, "Down", "300")
  expect text(tab, ".reach h2") == "The target is out of reach"
  for panel in [".ccd", ".dls"] {
    expect text(tab, "{panel} .remark h3") == "Stalled by a straight knee"
    expect text(tab, "{panel} .miss") == "75.0 mm" and text(tab, "{panel} .detail") == in_line
    expect text(tab, "{panel} .caveat") == "This doesn’t show that the target is out of reach."
  }

  enter(tab, "Down", "200")
  expect text(tab, ".reach h2") == "The target is within reach"
  for panel in [".ccd", ".dls"] {
    expect text(tab, "{panel} .detail") == "{in_line} Try bending the starting pose off that line."
  }
}

test "a stall at the limits names them, and advises nothing for a target that's ruled out" {
  tab = open_tab("/")
  enter(tab, "Forward", "0")
  enter(tab, "Down", "40")
  expect text(tab, ".reach h2") == "The target is out of reach" and tab.count(css(".caveat")) == 2
  expect text(tab, ".ccd .gauge b") == "68° | -140° | 75°"
  expect text(tab, ".dls .gauge b") == "90° | -140° | 75°"
  expect text(tab, ".ccd .detail")
    == "It’s pushing against the knee’s -140° and the ankle’s 75°, and never backs off to find another way."
  expect text(tab, ".dls .detail")
    == "It’s pushing against the hip’s 90°, the knee’s -140° and the ankle’s 75°, and never backs off to find another way."
}
