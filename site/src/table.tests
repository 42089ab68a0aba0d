import test_tabs { BrowserTab, css, open_tab, wait }
import ./footholds { bend_second_knee, open_stride }
import ./helpers/fields { enter, select, selected }
import ./helpers/reading { text }

with test_tabs

fn column(tab: BrowserTab, selector: Str) -> Text {
  text(tab, ".stride {selector}").replace("Turn: ", "")
}

// The search takes the footholds one to a frame.
fn verdicts(tab: BrowserTab) -> Text {
  wait(300ms)
  column(tab, ".verdict")
}

const ccd_rows = "5, 0, 72 | 33, -41, -45 | 17, -62, 17 | 41, -96, 75"
const dls_rows = "46, -63, 45 | 35, -73, 44 | 13, -64, 38 | 50, -100, 50"

pub fn expect_example_table(tab: BrowserTab) {
  expect column(tab, ".place") == "1 (60, 190) | 2 (0, 190) | 3 (-60, 190) | 4 (0, 160)"
  expect verdicts(tab) == "Within reach | Within reach | Within reach | Within reach"
  expect column(tab, ".origin") == "Its own | Follows on | Follows on | Follows on"
  expect tab.count(css(".stride .badge", text: "Landed")) == 8
  expect column(tab, ".by-ccd .angles") == ccd_rows and column(tab, ".by-dls .angles") == dls_rows
  expect column(tab, ".by-ccd .turn") == "knee 96° | ankle 117° | ankle 62° | ankle 58°"
  expect column(tab, ".by-dls .turn") == "knee 37° | hip 11° | hip 22° | hip 37°"
  expect column(tab, ".summary p")
    == "Lands 4 of 4. Largest turn 117°. | Lands 4 of 4. Largest turn 37°."
}

test "the table has each method's rows and turns, whichever step is showing, and selects" {
  tab = open_stride()
  expect_example_table(tab)
  tab.click("3 (-60, 190)")
  tab.click("Rewind")
  expect selected(tab) == 3 and column(tab, "[aria-current=true]") == "3 (-60, 190)"
  expect_example_table(tab)
}

test "only the search calls a foothold out of reach, and earlier rows keep their angles" {
  tab = open_stride()
  select(tab, 3)
  enter(tab, "Down", "300")
  expect verdicts(tab) == "Within reach | Within reach | Out of reach | Within reach"
  expect column(tab, ".by-ccd .angles") == "5, 0, 72 | 33, -41, -45 | -11, 0, 0 | -13, 0, 75"
  expect column(tab, ".by-dls .angles") == "46, -63, 45 | 35, -73, 44 | -18, 0, 9 | -29, 0, 75"
  for method in ["ccd", "dls"] {
    expect column(tab, ".by-{method} .badge") == "Landed | Landed | Stalled | Stalled"
    expect column(tab, ".summary.{method} p").starts_with("Lands 2 of 4.")
  }

  tab.click("Undo")
  expect_example_table(tab)
}

test "the table shows a foothold's own starting pose" {
  tab = open_tab("/")
  bend_second_knee(tab)
  expect column(tab, ".origin") == "Its own | Its own"
  expect column(tab, ".angles") == "0, 0, 0 | 0, 0, 0 | 0, -23, 75 | 34, -54, -5"
  tab.click("Follow on")
  expect column(tab, ".origin") == "Its own | Follows on"
}

test "removing the first foothold changes coordinate descent's rows, and not least squares'" {
  tab = open_stride()
  tab.click("Remove this foothold")
  expect column(tab, ".by-ccd .angles") == "-13, 0, 75 | 8, -29, -45 | 51, -70, -45"
  expect column(tab, ".by-ccd .badge") == "Stalled | Landed | Landed"
  expect column(tab, ".by-dls .angles") == "35, -73, 44 | 13, -64, 38 | 50, -100, 50"
  expect column(tab, ".ccd p").starts_with("Lands 2 of 3.")
  expect column(tab, ".dls p").starts_with("Lands 3 of 3.")
}

test "there's a table once there are two footholds, and one in the same place needs no turn" {
  tab = open_tab("/")
  expect tab.count(css(".stride")) == 0
  tab.click("Add a foothold")
  expect column(tab, ".turn") == "hip 0° | hip 0° | hip 0° | hip 0°"
  for _ in 0..10 { tab.click("Add a foothold") }
  expect tab.count(css(".stride .place")) == 12
}

// Two footholds above the hip, on either side of where its range ends.
pub fn enter_overhead_stride(tab: BrowserTab) {
  for button in ["Straight knee", "Remove the ankle"] { tab.click(button) }
  enter(tab, "Hip minimum", "-180")
  enter(tab, "Hip maximum", "180")
  tab.type("Hip starts at", "170")
  enter(tab, "Forward", "31.3")
  enter(tab, "Down", "-177.3")
  tab.click("Add a foothold")
  enter(tab, "Forward", "-31.3")
  tab.type("Hip starts at", "-170")
}

test "a servo can't go round the back" {
  tab = open_tab("/")
  enter_overhead_stride(tab)
  expect column(tab, ".angles") == "170, 0 | 170, 0 | -170, 0 | -170, 0"
  expect column(tab, ".turn") == "hip 340° | hip 340° | hip 340° | hip 340°"
  for number in [1, 2] {
    select(tab, number)
    expect text(tab, ".remark h3") == "Landed in 0 steps | Landed in 0 steps"
  }
}

test "a verdict is never left over from another leg, tolerance or place" {
  tab = open_stride()
  enter(tab, "Hip segment length", "40")

  // This leg is 175 mm long, and the search has yet to get to the later footholds.
  expect not column(tab, ".verdict").contains("Within reach | Within reach")
  expect verdicts(tab) == "Out of reach | Out of reach | Out of reach | Within reach"
  enter(tab, "Tolerance", "20")
  expect verdicts(tab) == "Out of reach | Within reach | Out of reach | Within reach"

  tab.point_at(css(".dls .stage"), 5.0, 5.0)
  tab.pointer_down()
  expect verdicts(tab) == "Not searched yet | Within reach | Out of reach | Within reach"
}
