// What each panel says of a landing or a stall.
import test_tabs { css, open_tab }
import ./helpers/auditing { miss_of }
import ./helpers/copies { clipboard, copy_from, numbers_in }
import ./helpers/fields { enter }
import ./helpers/reading { attribute, number, pairs, text }
import ./rules/leg { Segment }
import ./rules/target { Target }

with test_tabs

// The leg of "An easy step" and "Lost in rounding", and their targets.
const walker: List<Segment> = [
  Segment { length: 90.0, low: -60, high: 90 },
  Segment { length: 90.0, low: -140, high: 0 },
  Segment { length: 45.0, low: -45, high: 75 },
]

const easy_target = Target { forward: 130.0, down: 170.0, tolerance: 2.0 }
const fine_target = Target { forward: 120.0, down: 160.0, tolerance: 0.3 }

test "the angles that are copied after a landing are those shown, and do land" {
  tab = open_tab("/")
  for panel in [".ccd", ".dls"] {
    expect text(tab, "{panel} .badge") == "Landed"
    copied = copy_from(tab, panel)
    expect copied == tab.texts(css("{panel} .gauge b")).join(", ").replace("°", "")
    expect tab.is_visible("Copied {copied}. These angles land.")

    shown = number(text(tab, "{panel} .miss").replace(" mm", ""))
    expect shown - 0.1 < miss_of(walker, numbers_in(copied), easy_target) <= shown <= 2.0
  }

  expect text(tab, ".remark h3") == "Landed in 13 steps | Landed in 9 steps"
  expect tab.count(css(".caveat")) == 0
}

test "a landing isn't declared before the step that makes it" {
  tab = open_tab("/")
  tab.click("Step back")
  expect text(tab, ".panel .badge") == "Reaching | Landed"

  tab.click("Rewind")
  expect text(tab, ".ccd .remark h3") == "Next: ankle +45.0°"
  expect text(tab, ".ccd .detail") == "The ankle wants +110.8°, but its limit is at 75°."
  tab.click(css(".dls .copy"))
  expect tab.is_visible("Copied -10, -50, 30. These angles miss by 246.1 mm.")
}

test "a method that converges hasn't landed if its rounded angles miss" {
  tab = open_tab("/")
  tab.click("Lost in rounding")
  expect text(tab, ".remark h3") == "Stalled by rounding | Stalled by rounding"
  expect (text(tab, ".dls .exact"), text(tab, ".dls .miss")) == ("0.1 mm", "1.1 mm")
  expect 1.0 < miss_of(walker, numbers_in(copy_from(tab, ".dls")), fine_target) <= 1.1
  expect tab.is_visible("Copied {clipboard(tab)}. These angles miss by 1.1 mm.")
}

test "each stall gives its cause, and says that it proves nothing about reach" {
  tab = open_tab("/")
  tab.click("Straight knee")
  expect text(tab, ".remark h3") == "Stalled by a straight knee | Stalled by a straight knee"
  expect text(tab, ".miss") == "25.0 mm | 25.0 mm" and tab.count(css(".caveat")) == 2

  tab.click("Against the limits")
  expect text(tab, ".ccd .detail")
    .starts_with("It’s pushing against the knee’s 40° and the ankle’s -45°,")
  expect text(tab, ".ccd .gauge.at-range-end b") == "40° | -45°" and tab.count(css(".caveat")) == 2

  tab.click("Twitching")
  expect text(tab, ".dls .remark h3") == "Stalled in a twitch" and tab.count(css(".caveat")) == 2
}

test "the loupe shows the foot inside the tolerance before rounding, and outside it after" {
  tab = open_tab("/")
  tab.click("Lost in rounding")
  enter(tab, "Tolerance", "0.5")
  miss = miss_of(walker, numbers_in(copy_from(tab, ".dls")), fine_target)

  ring = number(attribute(tab, ".dls .allowed", "r"))
  exact = pairs(attribute(tab, ".dls .exact-foot", "transform"))[0]
  rounded = pairs(attribute(tab, ".dls .servo-foot", "transform"))[0]
  expect exact.length() < ring < rounded.length()
  expect (rounded.length() / ring * 0.5).is_near(miss, 0.01)
}

test "heavy damping fades to a stall, or creeps on until the steps run out" {
  tab = open_tab("/")
  enter(tab, "Damping λ", "1000")
  expect text(tab, ".dls .remark h3") == "Stalled as its moves faded"

  enter(tab, "Damping λ", "500")
  expect text(tab, ".dls .remark h3") == "Stopped after 300 steps"
  expect text(tab, ".panel .badge") == "Landed | Stopped" and tab.count(css(".dls .caveat")) == 1
}

test "a leg that's doubled back isn't called straight" {
  tab = open_tab("/")
  tab.click("Straight knee")
  tab.click("Remove the ankle")
  for (field, entry) in [("Knee segment length", "60"), ("Knee minimum", "-180"), ("Down", "10")] {
    enter(tab, field, entry)
  }

  tab.type("Knee starts at", "-180")
  tab.click("Skip to the end")
  expect text(tab, ".dls .remark h3") == "Stalled with the leg folded flat"
  expect text(tab, ".miss") == "20.0 mm | 20.0 mm"
}

test "each gauge's needle shows where its angle is in its range" {
  tab = open_tab("/")
  tab.click("Rewind")
  for joint, percent in [33, 64, 62] {
    style = attribute(tab, ".ccd .gauge:nth-child({joint + 1}) .needle", "style")
    expect style.contains(" {percent}%")
  }
}

test "a miss of 0.2 mm isn't a landing for someone who typed a tolerance of 0.15" {
  tab = open_tab("/")
  tab.click("Straight knee")
  enter(tab, "Down", "224.8")
  enter(tab, "Tolerance", "0.15")
  expect text(tab, ".miss") == "0.2 mm | 0.2 mm"
  expect text(tab, ".panel .badge") == "Stalled | Stalled"
}
