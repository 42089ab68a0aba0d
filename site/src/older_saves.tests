// What earlier versions of the page saved still opens.
import json
import test_tabs { BrowserTab, open_tab, role }
import ./helpers/fields { enter, foothold_fields, kept_legs, limits_and_start, select, settings }
import ./helpers/stride_table { expect_stride_with_zeros_of_90 }
import ./rules/examples { Example }

with test_tabs

// A setup as the page wrote it before there were strides.
fn single_setup(hip_length: Int) -> Text {
  `{"start":{"segments":[{"length":HIP.0,"low":-60,"high":90},{"length":90.0,"low":-140,"high":0}],"ticks":[-10000,-50000]},"target":{"forward":40.0,"down":120.0,"tolerance":3.0},"damping":25}`.replace(
    "HIP",
    "{hip_length}",
  )
}

test "the one leg that an earlier version of the page kept is still there" {
  (tab, old_leg) = (open_tab("/"), Example.easy_step.setup().without_last_segment())
  tab.store(:local, "own-setup", json.encode(old_leg))
  tab.reload()
  enter(tab, "Hip segment length", "70")
  tab.reload()
  expect kept_legs(tab) == ["70.0 -60 90 90.0 -140 0 45.0 -45 75", "90.0 -60 90 90.0 -140 0"]
}

test "each setup that was saved before there were strides opens as one foothold" {
  tab = open_tab("/")
  tab.store(:local, "setup", single_setup(71))
  tab.store(:local, "shelf", `{"setups":[` + single_setup(71) + "," + single_setup(72) + "]}")
  tab.reload()
  expect foothold_fields(tab) == ["40.0 120.0"]
  expect (tab.value("Tolerance"), tab.value("Damping λ")) == ("3.0", "25")

  tab.click("Add a foothold")
  tab.click("A stride")
  tab.reload()
  expect kept_legs(tab) == ["71.0 -60 90 90.0 -140 0", "72.0 -60 90 90.0 -140 0"]
  expect foothold_fields(tab) == ["40.0 120.0"]
}

test "a setup and a kept leg that were saved before there were servo settings have none" {
  tab = open_tab("/")
  tab.store(:local, "setup", single_setup(71))
  tab.store(:local, "shelf", `{"setups":[` + single_setup(72) + "]}")
  tab.reload()
  expect tab.value("Hip segment length") == "71.0" and settings(tab) == "blank, blank"
  tab.click("My leg")
  expect tab.value("Hip segment length") == "72.0" and settings(tab) == "blank, blank"
}

// The example's leg with these zeros, as the page saved it before a servo's travel counted.
fn old_leg(zeros: [Str], knee_maximum: Int = 0, knee_start: Int = -50) -> Text {
  segments = [
    `{"length":90.0,"low":-60,"high":90,"servo_zero":` + zeros[0],
    `{"length":90.0,"low":-140,"high":` + "{knee_maximum}" + `,"servo_zero":` + zeros[1],
    `{"length":45.0,"low":-45,"high":75,"servo_zero":` + zeros[2],
  ]
  `{"segments":[`
    + segments.map(fields => fields + `,"is_reversed":false}`).join(",")
    + `],"ticks":[-10000,`
    + "{knee_start * 1000},30000]}"
}

fn old_stride(start: Str, last_start: Str = "null") -> Text {
  `{"start":`
    + start
    + `,"target":{"forward":60.0,"down":190.0,"tolerance":2.0},"damping":30,"later":[`
    + `{"forward":0.0,"down":190.0,"own_start":null},{"forward":-60.0,"down":190.0,"own_start":null},`
    + `{"forward":0.0,"down":160.0,"own_start":`
    + last_start
    + "}]}"
}

fn open_old(setups: [Text]) -> BrowserTab {
  tab = open_tab("/")
  tab.store(:local, "setup", setups[0])
  tab.store(:local, "shelf", `{"setups":[` + setups.join(",") + "]}")
  tab.reload()
  tab
}

test "a stride that was saved before opens with the rows that its servos allow" {
  tab = open_old([old_stride(old_leg(["90", "90", "90"]))])
  expect_stride_with_zeros_of_90(tab)
}

test "an older leg opens with its starting poses in range, and with no zero that leaves no angle" {
  no_angle = old_stride(old_leg(["90", "0", "null"], knee_maximum: -10))
  zeros = ["null", "30", "null"]
  outside = old_stride(old_leg(zeros), last_start: old_leg(zeros, knee_start: -100))
  tab = open_old(each([no_angle, outside], [outside, no_angle]))
  for _ in 0..2 {
    if tab.value("Knee maximum") == "-10" {
      expect limits_and_start(tab, "Knee") == "-140 -10 -50" and settings(tab) == "90, blank, blank"
    } else {
      expect limits_and_start(tab, "Knee") == "-140 0 -30" and settings(tab) == "blank, 30, blank"
      select(tab, 4)
      expect limits_and_start(tab, "Knee") == "-140 0 -30" and tab.is_enabled("Follow on")
    }

    shown = limits_and_start(tab, "Knee")
    tab.click("Earlier legs")
    tab.click(role(:menuitem))
    tab.reload()
    expect limits_and_start(tab, "Knee") != shown
  }
}
