// Entering a leg and a target. Entries that are refused are in refusals.tests.
import test_tabs { css, open_tab }
import ./helpers/copies { ending }
import ./helpers/fields { enter, fields_of, limits_and_start, refusal }
import ./helpers/reading { attribute, number, places, rounded_places, text, units_per_mm }

with test_tabs

test "a leg that's entered is the one that's drawn, solved and copied" {
  tab = open_tab("/")
  tab.click("Remove the ankle")
  expect tab.is_disabled("Remove the knee")
  enter(tab, "Hip segment length", "100")
  enter(tab, "Knee segment length", "62.2")
  enter(tab, "Forward", "103")
  enter(tab, "Down", "66.2")
  tab.type("Hip starts at", "90")
  tab.type("Knee starts at", "-90")
  expect rounded_places(tab, ".ccd .bones") == [(0, 0), (100, 0), (100, 62)]
  expect text(tab, ".ccd .miss") == "5.0 mm" and text(tab, ".ccd .badge") == "Reaching"

  enter(tab, "Tolerance", "5")
  expect text(tab, ".panel .badge") == "Landed | Landed" and tab.is_disabled("Play")
  tab.click(css(".ccd .copy"))
  expect tab.copied() == "90, -90"

  // The foot is 3 mm behind the target and 4 above it, and the loupe draws 5 mm as 16 units.
  expect attribute(tab, ".ccd .servo-foot", "transform").starts_with("translate(-9.60,-12.80)")
  ring = number(attribute(tab, ".ccd .tolerance", "r"))
  expect (ring / units_per_mm(tab)).is_near(5.0, 0.001)
}

test "a tighter limit moves the starting pose inside it, and is drawn" {
  tab = open_tab("/")
  tab.click("Rewind")
  enter(tab, "Knee maximum", "100")
  enter(tab, "Knee minimum", "10")
  expect tab.value("Knee maximum") == "100"
  expect text(tab, ".dls .gauge b") == "-10° | 10° | 30°" and tab.value("Knee starts at") == "10"

  // The thigh is at -10°, so the knee's wedge runs from straight down to straight ahead.
  wedge = places(tab, ".dls .range:nth-of-type(2)", name: "d")
  expect (wedge[0] - wedge[3]).bearing().is_near(0.0, 0.1)
  expect (wedge[2] - wedge[3]).bearing().is_near(90.0, 0.1)
}

test "limits that are beyond the old ones are entered from their far end" {
  tab = open_tab("/")
  enter(tab, "Knee maximum", "100")
  enter(tab, "Knee minimum", "10")
  expect limits_and_start(tab, "Knee") == "10 100 10" and refusal(tab, fields_of("Knee")) == ""
  expect ending(tab, ".ccd") == "Landed in 96 steps at 16, 43, -21"
  expect ending(tab, ".dls") == "Landed in 4 steps at 19, 20, 33"
}

test "a leg can have up to four joints" {
  tab = open_tab("/")
  tab.click("Add a joint")
  expect tab.is_disabled("Add a joint") and tab.count(css(".ccd .gauge")) == 4
}

test "the advice for a straight knee and for a twitch works" {
  tab = open_tab("/")
  tab.click("Straight knee")
  tab.type("Hip starts at", "20")
  tab.type("Knee starts at", "-40")
  expect text(tab, ".count").starts_with("Step 0 of")
  tab.click("Skip to the end")
  expect text(tab, ".panel .badge") == "Landed | Landed"

  tab.click("Twitching")
  enter(tab, "Damping λ", "30")
  expect text(tab, ".dls .remark h3") == "Stalled by a straight knee"
}

test "the tolerance in force is the most tenths of a millimeter that are within what was typed" {
  set_time_limit(120s)
  tab = open_tab("/")
  for hundredths in 10..=5000 by 97 {
    enter(tab, "Tolerance", "{hundredths / 100}.{(hundredths % 100).zero_pad(2)}")
    expect tab.value("Tolerance") == "{hundredths / 100}.{hundredths / 10 % 10}"
  }
}

test "a length and a place go to the nearest tenth, and a tolerance goes down to one" {
  tab = open_tab("/")
  for (field, entry, shown) in [
    ("Hip segment length", "82.56", "82.6"),
    ("Forward", "100.04", "100.0"),
    ("Tolerance", "1.99", "1.9"),
  ] {
    enter(tab, field, entry)
    expect tab.value(field) == shown
  }

  expect ending(tab, ".ccd") == "Landed in 9 steps at 19, 0, 64"
  expect ending(tab, ".dls") == "Landed in 8 steps at 55, -55, 45"
}
