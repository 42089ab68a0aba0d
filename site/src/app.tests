// The page as a whole: its scale, its shortcuts, its widths, and random use.
import test_tabs { css, open_tab }
import ./helpers/copies { copy_from }
import ./helpers/fields { enter, enter_zeros, joint_titles }
import ./helpers/reading { rounded_places, text, units_per_mm }

with test_tabs

test "an example's leg, target and error are drawn to scale" {
  tab = open_tab("/")
  tab.click("Straight knee")
  expect text(tab, ".examples [aria-pressed=true]") == "Straight knee"
  expect rounded_places(tab, ".dls .bones") == [(0, 0), (0, 90), (0, 180), (0, 225)]
  expect rounded_places(tab, ".dls .error") == [(0, 225), (0, 200)]
  expect rounded_places(tab, ".dls .foothold", name: "transform") == [(0, 200)]
  expect tab.count(css(".dls .servo.at-range-end")) == 1
}

test "the close-up draws the same leg larger" {
  tab = open_tab("/")
  (scale, drawn) = (units_per_mm(tab), rounded_places(tab, ".ccd .bones"))
  tab.click("Close-up")
  expect units_per_mm(tab) > 1.3 * scale and rounded_places(tab, ".ccd .bones") == drawn
}

test "the shortcuts do what the guide says" {
  tab = open_tab("/")
  for key in ["r", "l", "l", "j"] { tab.press(key) }
  expect text(tab, ".count") == "Step 1 of 13"
  tab.press("k")
  expect tab.is_visible("Pause")

  tab.click("Twitching")
  tab.press("ctrl+z")
  expect tab.value("Damping λ") == "30"
  tab.press("ctrl+shift+z")
  expect tab.value("Damping λ") == "5"
}

test "the page fits a phone, a tablet and a laptop" {
  tab = open_tab("/")
  for width in [340, 760, 1160] {
    tab.resize(width, 800)
    expect not tab.overflows_horizontally(css("html, .panel, .editor"))
  }
}

test "nothing that's clicked or typed at random breaks the page" {
  set_time_limit(120s)
  open_tab("/").run_random_steps(150)
}

test "nothing that's clicked or typed at random breaks a stride that's walking" {
  set_time_limit(120s)
  tab = open_tab("/")
  for button in ["A stride", "Walk"] { tab.click(button) }
  tab.run_random_steps(60)
}

test "README.md's example works as it's shown" {
  tab = open_tab("/")
  for joint, length in [80, 100, 50] {
    enter(tab, "{joint_titles[joint]} segment length", "{length}")
  }

  for (field, entry) in [("Knee minimum", "-120"), ("Forward", "100"), ("Down", "180")] {
    enter(tab, field, entry)
  }

  expect text(tab, ".panel .badge") == "Landed | Landed"
  enter_zeros(tab, [90, 160, 90])
  tab.click("Ankle reversed")
  expect text(tab, ".dls .gauge b") == "56° | -58° | 48°"
    and copy_from(tab, ".dls") == "146, 102, 42"
}
