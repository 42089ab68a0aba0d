import json
import random
import test_tabs { BrowserTab, open_tab, role }
import ./helpers/copies { copy_from }
import ./helpers/fields { enter, enter_zeros, foothold_fields, joints, settings }
import ./helpers/opening { open_mounted }
import ./helpers/reading { text }
import ./rules/examples { Example }
import ./rules/shelf { Shelf }

with test_tabs

test "a setup outlasts a reload, and shows in another tab" {
  tab = open_tab("/")
  enter(tab, "Knee segment length", "82.5")
  tab.type("Hip starts at", "33")
  tab.reload()
  expect tab.value("Knee segment length") == "82.5" and tab.value("Hip starts at") == "33"

  enter(tab, "Forward", "40")
  enter(open_tab("/"), "Down", "120")
  expect (tab.value("Forward"), tab.value("Down")) == ("40.0", "120.0") and tab.is_disabled("Undo")
}

test "playing with an example doesn't lose the leg that was entered" {
  tab = open_tab("/")
  expect tab.is_disabled("My leg")
  enter(tab, "Knee segment length", "82.5")
  tab.click("Twitching")
  enter(tab, "Forward", "40")
  tab.reload()
  tab.click("My leg")
  expect tab.value("Knee segment length") == "82.5" and tab.value("Forward") == "130.0"
}

// The length and the limits of each joint, as the fields have them.
fn leg_in_fields(tab: BrowserTab) -> Text {
  joints(tab)
    .flat_map(
      joint => ["{joint} segment length", "{joint} minimum", "{joint} maximum"].map(
        field => tab.value(field)
      )
    )
    .join(" ")
}

// Brings back each leg that the page has kept.
fn kept_legs(tab: BrowserTab) -> List<Text> {
  tab.click("My leg")
  var legs: List<Text> = [leg_in_fields(tab)]
  if tab.is_disabled("Earlier legs") { return legs }

  tab.click("Earlier legs")
  offered = tab.texts(role(:menuitem))
  tab.press("escape")
  for item in offered {
    tab.click("Earlier legs")
    tab.click(item)
    legs.push(leg_in_fields(tab))
  }

  legs
}

test "loosening an example's limit doesn't lose the leg that was entered" {
  tab = open_tab("/")
  enter(tab, "Knee segment length", "82.5")
  entered = leg_in_fields(tab)
  tab.click("Against the limits")
  enter(tab, "Knee maximum", "60")
  tab.reload()
  expect kept_legs(tab).has(entered)
}

test "every leg that's made and left for an example can be brought back, and no half-made one is" {
  set_time_limit(120s)
  var source = random.new(each(0..4)), left = List<Text>()
  tabs = [open_tab("/"), open_tab("/")]
  for round in 0..4 {
    tab = tabs[source.below(2)]
    tab.click(Example.all[source.below(Example.all.size)].title)
    match source.below(4) {
      0 => tab.click("Add a joint")
      1 => tab.click("Remove the ankle")
      2 => enter(tab, "Knee minimum", "-100")
      else => enter(tab, "Knee segment length", "70")
    }

    enter(tab, "Hip segment length", "{100 + round}")
    if source.below(2) == 0 {
      enter(tab, "Hip maximum", "45")
      tab.click("Undo")
    }

    left.push(leg_in_fields(tab))
    if source.below(2) == 0 { tab.reload() }
  }

  tabs[0].click("Twitching")
  tabs[0].reload()
  expect kept_legs(tabs[0]) == left.reversed()
}

test "a leg stays kept when the next one is the same for a while" {
  tab = open_tab("/")
  enter(tab, "Hip segment length", "100")
  tab.click("An easy step")
  enter(tab, "Hip segment length", "100")
  enter(tab, "Knee segment length", "70")
  expect kept_legs(tab)
    == ["100.0 -60 90 70.0 -140 0 45.0 -45 75", "100.0 -60 90 90.0 -140 0 45.0 -45 75"]
}

test "setting up a right leg keeps the left one" {
  tab = open_mounted()
  tab.click("An easy step")
  enter_zeros(tab, [90, 160, 90])
  for box in ["Ankle reversed", "Hip reversed"] { tab.click(box) }
  tab.reload()
  tab.click("My leg")
  expect copy_from(tab, ".dls") == "36, 120, 53"
  tab.click("Earlier legs")
  tab.click(role(:menuitem))
  expect copy_from(tab, ".dls") == "144, 120, 53"
}

test "going from one kept leg to another, and undoing that, keeps both" {
  tab = open_tab("/")
  tab.click("Remove the ankle")
  tab.click("Twitching")
  enter(tab, "Hip segment length", "70")
  both = kept_legs(tab)
  tab.click("Undo")
  expect both.size == 2 and kept_legs(tab) == both

  tab.click("Earlier legs")
  expect tab.texts(role(:menuitem))
    == ["70.0 mm (-30° to 90°), 90.0 mm (-140° to 40°), 45.0 mm (-45° to 45°)"]
}

test "the one leg that an earlier version of the page kept is still there" {
  (tab, old_leg) = (open_tab("/"), Example.easy_step.setup().without_last_segment())
  tab.store(:local, "own-setup", json.encode(old_leg))
  tab.reload()
  enter(tab, "Hip segment length", "70")
  tab.reload()
  expect kept_legs(tab) == ["70.0 -60 90 90.0 -140 0 45.0 -45 75", "90.0 -60 90 90.0 -140 0"]
}

test "a tab that slept through another's work doesn't write over its leg" {
  (tab, other_leg) = (open_tab("/"), Example.easy_step.setup().without_last_segment())
  tab.store(:local, "shelf", json.encode(Shelf { setups: [other_leg] }), is_heard: false)
  enter(tab, "Hip segment length", "70")
  expect kept_legs(tab) == ["70.0 -60 90 90.0 -140 0 45.0 -45 75", "90.0 -60 90 90.0 -140 0"]
}

test "a change can be undone and redone, and choosing an example twice is one change" {
  tab = open_tab("/")
  tab.click("Twitching")
  tab.click("Twitching")
  tab.click("Undo")
  expect tab.value("Damping λ") == "30" and tab.is_disabled("Undo")
  tab.click("Redo")
  expect tab.value("Damping λ") == "5" and tab.is_disabled("Redo")
}

test "a saved pose that breaks a limit is never shown" {
  tab = open_tab("/")
  tab.type("Hip starts at", "33")
  saved = tab.stored(:local, "setup") else panic("nothing was saved")
  tab.store(:local, "setup", saved.replace("33000", "133000"))
  tab.reload()
  tab.click("Rewind")
  expect text(tab, ".ccd .gauge b") == "-10° | -50° | 30°"
}

test "the page still works when nothing can be saved" {
  tab = open_tab("/")
  tab.set_storage_full(true)
  tab.click("Straight knee")
  expect text(tab, ".panel .badge") == "Stalled | Stalled"
}

// A setup as the page wrote it before there were strides.
fn single_setup(hip_length: Int) -> Text {
  `{"start":{"segments":[{"length":HIP.0,"low":-60,"high":90},{"length":90.0,"low":-140,"high":0}],"ticks":[-10000,-50000]},"target":{"forward":40.0,"down":120.0,"tolerance":3.0},"damping":25}`.replace(
    "HIP",
    "{hip_length}",
  )
}

test "each setup that was saved before there were strides opens as one foothold" {
  tab = open_tab("/")
  tab.store(:local, "setup", single_setup(71))
  tab.store(:local, "shelf", `{"setups":[` + single_setup(71) + "," + single_setup(72) + "]}")
  tab.reload()
  expect foothold_fields(tab) == ["40.0 120.0"]
  expect (tab.value("Tolerance"), tab.value("Damping λ")) == ("3.0", "25")

  tab.click("Add a foothold")
  tab.click("A stride")
  tab.reload()
  expect kept_legs(tab) == ["71.0 -60 90 90.0 -140 0", "72.0 -60 90 90.0 -140 0"]
  expect foothold_fields(tab) == ["40.0 120.0"]
}

test "a setup and a kept leg that were saved before there were servo settings have none" {
  tab = open_tab("/")
  tab.store(:local, "setup", single_setup(71))
  tab.store(:local, "shelf", `{"setups":[` + single_setup(72) + "]}")
  tab.reload()
  expect tab.value("Hip segment length") == "71.0" and settings(tab) == "blank, blank"
  tab.click("My leg")
  expect tab.value("Hip segment length") == "72.0" and settings(tab) == "blank, blank"
}
