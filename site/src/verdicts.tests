import test_tabs { css, open_tab }
import ./helpers/fields { enter }
import ./helpers/reading { attribute, clipboard, number, pairs, text }

with test_tabs

// Where copied angles put the foot of the first example's leg, by plain trigonometry.
fn miss_of(copied: Str, forward: F64, down: F64) -> F64 {
  [hip, knee, ankle] = copied.split(',')
      .list()
      .map(angle => number(angle.trim()).to_radians()) else {
    panic("not three angles")
  }

  x = 90.0 * hip.sin() + 90.0 * (hip + knee).sin() + 45.0 * (hip + knee + ankle).sin()
  y = 90.0 * hip.cos() + 90.0 * (hip + knee).cos() + 45.0 * (hip + knee + ankle).cos()
  (x - forward).hypot(y - down)
}

test "the angles that are copied after a landing are those shown, and do land" {
  tab = open_tab("/")
  for panel in [".ccd", ".dls"] {
    expect text(tab, "{panel} .badge") == "Landed"
    tab.click(css("{panel} .copy"))
    copied = clipboard(tab)
    expect copied == tab.texts(css("{panel} .gauge b")).join(", ").replace("°", "")
    expect tab.is_visible("Copied {copied}. These angles land.")

    shown = number(text(tab, "{panel} .miss").replace(" mm", ""))
    expect shown - 0.1 < miss_of(copied, 130.0, 170.0) <= shown <= 2.0
  }

  expect text(tab, ".remark h3") == "Landed in 13 steps | Landed in 9 steps"
  expect tab.count(css(".caveat")) == 0
}

test "a landing isn't declared before the step that makes it" {
  tab = open_tab("/")
  tab.click("Step back")
  expect text(tab, ".panel .badge") == "Reaching | Landed"

  tab.click("Rewind")
  expect text(tab, ".ccd .remark h3") == "Next: ankle +45.0°"
  expect text(tab, ".ccd .detail") == "The ankle wants +110.8°, but its limit is at 75°."
  tab.click(css(".dls .copy"))
  expect tab.is_visible("Copied -10, -50, 30. These angles miss by 246.1 mm.")
}

test "a method that converges hasn't landed if its rounded angles miss" {
  tab = open_tab("/")
  tab.click("Lost in rounding")
  expect text(tab, ".remark h3") == "Stalled by rounding | Stalled by rounding"
  expect (text(tab, ".dls .exact"), text(tab, ".dls .miss")) == ("0.1 mm", "1.1 mm")
  tab.click(css(".dls .copy"))
  expect 1.0 < miss_of(clipboard(tab), 120.0, 160.0) <= 1.1
  expect tab.is_visible("Copied {clipboard(tab)}. These angles miss by 1.1 mm.")
}

test "each stall gives its cause, and says that it proves nothing about reach" {
  tab = open_tab("/")
  tab.click("Straight knee")
  expect text(tab, ".remark h3") == "Stalled by a straight knee | Stalled by a straight knee"
  expect text(tab, ".miss") == "25.0 mm | 25.0 mm" and tab.count(css(".caveat")) == 2

  tab.click("Against the limits")
  expect text(tab, ".ccd .detail")
    .starts_with("It’s pushing against the knee’s 40° and the ankle’s -45°,")
  expect text(tab, ".ccd .gauge.at-limit b") == "40° | -45°" and tab.count(css(".caveat")) == 2

  tab.click("Twitching")
  expect text(tab, ".dls .remark h3") == "Stalled in a twitch" and tab.count(css(".caveat")) == 2
}

test "the loupe shows the foot inside the tolerance before rounding, and outside it after" {
  tab = open_tab("/")
  tab.click("Lost in rounding")
  enter(tab, "Tolerance", "0.5")
  tab.click(css(".dls .copy"))

  ring = number(attribute(tab, ".dls .allowed", "r"))
  exact = pairs(attribute(tab, ".dls .exact-foot", "transform"))[0]
  rounded = pairs(attribute(tab, ".dls .servo-foot", "transform"))[0]
  expect exact.length() < ring < rounded.length()
  expect (rounded.length() / ring * 0.5).is_near(miss_of(clipboard(tab), 120.0, 160.0), 0.01)
}

test "heavy damping fades to a stall, or creeps on until the steps run out" {
  tab = open_tab("/")
  enter(tab, "Damping λ", "1000")
  expect text(tab, ".dls .remark h3") == "Stalled as its moves faded"

  enter(tab, "Damping λ", "500")
  expect text(tab, ".dls .remark h3") == "Stopped after 300 steps"
  expect text(tab, ".panel .badge") == "Landed | Stopped" and tab.count(css(".dls .caveat")) == 1
}

test "a leg that's doubled back isn't called straight" {
  tab = open_tab("/")
  tab.click("Straight knee")
  tab.click("Remove the ankle")
  for (field, entry) in [("Knee segment length", "60"), ("Knee minimum", "-180"), ("Down", "10")] {
    enter(tab, field, entry)
  }

  tab.type("Knee starts at", "-180")
  tab.click("Skip to the end")
  expect text(tab, ".dls .remark h3") == "Stalled with the leg folded flat"
  expect text(tab, ".miss") == "20.0 mm | 20.0 mm"
}

test "each gauge's needle shows where its angle is between the limits" {
  tab = open_tab("/")
  tab.click("Rewind")
  for joint, percent in [33, 64, 62] {
    style = attribute(tab, ".ccd .gauge:nth-child({joint + 1}) .needle", "style")
    expect style.contains(" {percent}%")
  }
}

test "a miss of 0.2 mm isn't a landing for someone who typed a tolerance of 0.15" {
  tab = open_tab("/")
  tab.click("Straight knee")
  enter(tab, "Down", "224.8")
  enter(tab, "Tolerance", "0.15")
  expect text(tab, ".miss") == "0.2 mm | 0.2 mm"
  expect text(tab, ".panel .badge") == "Stalled | Stalled"
}
