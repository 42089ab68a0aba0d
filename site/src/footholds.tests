// Adding, removing and selecting a stride's footholds, and what each one starts from.
import test_tabs { BrowserTab, css, open_tab }
import ./helpers/fields { enter, foothold_fields, select, selected, sliders }
import ./helpers/opening { bend_second_knee, both_straight, open_stride }
import ./helpers/pointers { stage }
import ./helpers/reading { headlines, rounded_places, text }

with test_tabs

// Each method's gauges, as in "5, 0, 72".
fn angles(tab: BrowserTab) -> List<Text> {
  [".ccd", ".dls"].map(panel => tab.texts(css("{panel} .gauge b")).join(", ").replace("°", ""))
}

test "the page is about the selected foothold, which each method starts from its own row before" {
  tab = open_stride()
  expect foothold_fields(tab) == ["60.0 190.0", "0.0 190.0", "-60.0 190.0", "0.0 160.0"]

  select(tab, 3)
  expect (tab.value("Forward"), tab.value("Down")) == ("-60.0", "190.0")
  expect headlines(tab) == ["Landed in 50 steps", "Landed in 3 steps"]
  expect angles(tab) == ["17, -62, 17", "13, -64, 38"]
    and text(tab, ".chart footer").ends_with("50")

  tab.click("Rewind")
  expect angles(tab) == ["33, -41, -45", "35, -73, 44"] and sliders(tab) == [35, -73, 44]

  // Selecting wasn't an edit.
  expect text(tab, ".examples [aria-pressed=true]") == "A stride"
  tab.click("Undo")
  expect foothold_fields(tab) == ["130.0 170.0"] and tab.is_disabled("Undo")
}

test "a stall that follows on from a foothold that's out of reach still gets advice" {
  tab = open_stride()
  select(tab, 3)
  enter(tab, "Down", "300")
  expect text(tab, ".reach h2") == "The target is out of reach"
  expect angles(tab) == ["-11, 0, 0", "-18, 0, 9"] and not text(tab, ".detail").contains("Try")

  select(tab, 4)
  expect text(tab, ".reach h2") == "The target is within reach"
  expect angles(tab) == ["-13, 0, 75", "-29, 0, 75"]
  expect text(tab, ".panel .badge") == "Stalled | Stalled"
  expect tab.texts(css(".detail")).all(detail => detail.contains(". Try "))

  tab.click("Start from this pose")
  expect headlines(tab) == ["Landed in 0 steps", "Landed in 0 steps"]
    and tab.is_enabled("Follow on")
  select(tab, 1)
  expect sliders(tab) == [-10, -50, 30] and tab.is_disabled("Follow on")
}

test "bending at a later foothold gives it its own starting pose, for both methods" {
  tab = open_tab("/")
  bend_second_knee(tab)
  expect angles(tab) == ["0, -40, 0", "0, -40, 0"]
  tab.click("Skip to the end")
  expect headlines(tab) == ["Landed in 2 steps", "Landed in 3 steps"]
  expect angles(tab) == ["0, -23, 75", "34, -54, -5"]
  select(tab, 1)
  expect angles(tab) == ["0, 0, 0", "0, 0, 0"]
}

test "a slider bends least squares' pose" {
  tab = open_stride()
  select(tab, 3)
  tab.type("Hip starts at", "20")
  expect angles(tab) == ["20, -73, 44", "20, -73, 44"]
}

test "a limit moves a later starting pose, which a reload and the kept legs remember" {
  tab = open_tab("/")
  bend_second_knee(tab)
  tab.click("Skip to the end")
  select(tab, 1)
  enter(tab, "Knee minimum", "-30")
  for way in ["as it is", "reloaded", "kept"] {
    if way == "reloaded" { tab.reload() }
    if way == "kept" {
      for choice in ["An easy step", "My leg"] { tab.click(choice) }
    }

    expect selected(tab) == 1
    select(tab, 2)
    expect sliders(tab) == [0, -30, 0]
    expect (headlines(tab)[1], angles(tab)[1]) == ("Landed in 12 steps", "26, -30, -44")
  }

  tab.click("Follow on")
  expect headlines(tab) == both_straight and tab.is_disabled("Follow on")
}

test "the next foothold inherits the starting pose of a first one that's removed" {
  tab = open_stride()
  tab.click("Remove this foothold")
  expect foothold_fields(tab) == ["0.0 190.0", "-60.0 190.0", "0.0 160.0"]
  expect selected(tab) == 1 and sliders(tab) == [-10, -50, 30]
  expect text(tab, ".panel .badge") == "Stalled | Landed"

  select(tab, 3)
  tab.click("Remove this foothold")
  expect selected(tab) == 2 and tab.value("Forward") == "-60.0"
}

test "a setup has one to twelve footholds, and a new one is selected" {
  tab = open_tab("/")
  expect tab.is_disabled("Remove this foothold")
  tab.click("Add a foothold")
  expect selected(tab) == 2 and (tab.value("Forward"), tab.value("Down")) == ("130.0", "170.0")
  expect headlines(tab) == ["Landed in 0 steps", "Landed in 0 steps"]
  expect angles(tab) == ["28, 0, 48", "54, -40, 37"]

  for _ in 0..10 { tab.click("Add a foothold") }
  expect selected(tab) == 12 and tab.is_disabled("Add a foothold")
  tab.click("Undo")
  expect selected(tab) == 11 and tab.is_enabled("Add a foothold")
}

test "the footholds share the tolerance, and a nudge moves only the selected one" {
  tab = open_stride()
  select(tab, 2)
  enter(tab, "Tolerance", "5")
  tab.press_in(css(".ccd .aim"), "shift+up")
  expect foothold_fields(tab) == ["60.0 190.0", "0.0 180.0", "-60.0 190.0", "0.0 160.0"]
  select(tab, 4)
  expect tab.value("Tolerance") == "5.0"
}

test "another tab can remove the foothold that's selected" {
  (tab, other) = (open_stride(), open_tab("/"))
  select(tab, 4)
  select(other, 4)
  other.click("Remove this foothold")
  expect selected(tab) == 3 and angles(tab) == ["17, -62, 17", "13, -64, 38"]
}

test "each side view shows every foothold, and marks those that its own method misses" {
  tab = open_stride()
  tab.click("Remove this foothold")
  expect text(tab, ".ccd .tag") == "1 | 2 | 3" and text(tab, ".ccd .tag.missed") == "1"
  expect tab.count(css(".dls .missed")) == 0
  expect rounded_places(tab, ".ccd .mark.missed .spot", name: "transform") == [(0, 190)]

  select(tab, 2)
  enter(tab, "Down", "900")
  select(tab, 1)
  expect text(tab, ".dls .tag.missed").starts_with("2")
  for _ in ["wide", "close"] {
    picture = tab.bounding_box(stage)
    expect tab.bounding_boxes(css(".ccd .spot")).count(spot => spot.overlaps(picture)) == 3
    tab.click("Close-up")
  }
}
