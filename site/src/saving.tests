// Reloads, other tabs, Undo and Redo. What earlier versions saved is in older_saves.tests.
import json
import test_tabs { open_tab }
import ./helpers/fields { enter, foothold_fields, kept_legs }
import ./helpers/opening { open_stride_with_offered_start }
import ./helpers/reading { text }
import ./helpers/stride_table { expect_stride_with_knee_zero_of_70 }
import ./rules/examples { Example }
import ./rules/shelf { Shelf }

with test_tabs

test "a setup outlasts a reload, and shows in another tab" {
  tab = open_tab("/")
  enter(tab, "Knee segment length", "82.5")
  tab.type("Hip starts at", "33")
  tab.reload()
  expect tab.value("Knee segment length") == "82.5" and tab.value("Hip starts at") == "33"

  enter(tab, "Forward", "40")
  enter(open_tab("/"), "Down", "120")
  expect (tab.value("Forward"), tab.value("Down")) == ("40.0", "120.0") and tab.is_disabled("Undo")
}

test "a tab that slept through another's work doesn't write over its leg" {
  (tab, other_leg) = (open_tab("/"), Example.easy_step.setup().without_last_segment())
  tab.store(:local, "shelf", json.encode(Shelf { setups: [other_leg] }), is_heard: false)
  enter(tab, "Hip segment length", "70")
  expect kept_legs(tab) == ["70.0 -60 90 90.0 -140 0 45.0 -45 75", "90.0 -60 90 90.0 -140 0"]
}

test "a change can be undone and redone, and choosing an example twice is one change" {
  tab = open_tab("/")
  tab.click("Twitching")
  tab.click("Twitching")
  tab.click("Undo")
  expect tab.value("Damping λ") == "30" and tab.is_disabled("Undo")
  tab.click("Redo")
  expect tab.value("Damping λ") == "5" and tab.is_disabled("Redo")
}

test "a saved pose that breaks a limit is never shown" {
  tab = open_tab("/")
  tab.type("Hip starts at", "33")
  saved = tab.stored(:local, "setup") else panic("nothing was saved")
  tab.store(:local, "setup", saved.replace("33000", "133000"))
  tab.reload()
  tab.click("Rewind")
  expect text(tab, ".ccd .gauge b") == "-10° | -50° | 30°"
}

test "the page still works when nothing can be saved" {
  tab = open_tab("/")
  tab.set_storage_full(true)
  tab.click("Straight knee")
  expect text(tab, ".panel .badge") == "Stalled | Stalled"
}

// The very text that the page saves for `open_stride_with_offered_start` with a knee zero of 70.
const saved_setup = `{"start":{"stet_version":2,"segments":[{"length":90.0,"low":-60,"high":90,"servo_zero":90,"is_reversed":false},{"length":90.0,"low":-140,"high":0,"servo_zero":70,"is_reversed":false},{"length":45.0,"low":-45,"high":75,"servo_zero":90,"is_reversed":false}],"ticks":[-10000,-50000,30000]},"target":{"forward":60.0,"down":190.0,"tolerance":2.0},"damping":30,"later":[{"forward":0.0,"down":190.0},{"forward":-60.0,"down":190.0},{"forward":0.0,"down":160.0,"own_start":{"stet_version":2,"segments":[{"length":90.0,"low":-60,"high":90,"servo_zero":90,"is_reversed":false},{"length":90.0,"low":-140,"high":0,"servo_zero":70,"is_reversed":false},{"length":45.0,"low":-45,"high":75,"servo_zero":90,"is_reversed":false}],"ticks":[53000,-70000,-40000]}}]}`
const saved_shelf = `{"setups":[` + saved_setup + "]}"

test "a stride and the kept legs are saved as just this text" {
  tab = open_stride_with_offered_start()
  enter(tab, "Knee servo zero", "70")
  expect tab.stored(:local, "setup") == saved_setup and tab.stored(:local, "shelf") == saved_shelf
}

test "a saved stride opens with its rows and its starting poses, and is kept" {
  tab = open_tab("/")
  tab.store(:local, "setup", saved_setup)
  tab.store(:local, "shelf", saved_shelf)
  tab.reload()
  expect_stride_with_knee_zero_of_70(tab)

  tab.click("An easy step")
  expect foothold_fields(tab) == ["130.0 170.0"]
  tab.click("My leg")
  expect_stride_with_knee_zero_of_70(tab)
}
