// The table of a stride.
import test_tabs { css, open_tab }
import ./helpers/fields { enter, select, selected }
import ./helpers/opening { bend_second_knee, enter_overhead_stride, open_stride }
import ./helpers/pointers { hold }
import ./helpers/reading { text }
import ./helpers/stride_table { column, expect_example_table, verdicts }
import ./rules/point { Point }

with test_tabs

test "the table has each method's rows and turns, whichever step is showing, and selects" {
  tab = open_stride()
  expect_example_table(tab)
  tab.click("3 (-60, 190)")
  tab.click("Rewind")
  expect selected(tab) == 3 and column(tab, "[aria-current=true]") == "3 (-60, 190)"
  expect_example_table(tab)
}

test "only the search calls a foothold out of reach, and earlier rows keep their angles" {
  tab = open_stride()
  select(tab, 3)
  enter(tab, "Down", "300")
  expect verdicts(tab) == "Within reach | Within reach | Out of reach | Within reach"
  expect column(tab, ".by-ccd .angles") == "5, 0, 72 | 33, -41, -45 | -11, 0, 0 | -13, 0, 75"
  expect column(tab, ".by-dls .angles") == "46, -63, 45 | 35, -73, 44 | -18, 0, 9 | -29, 0, 75"
  for method in ["ccd", "dls"] {
    expect column(tab, ".by-{method} .badge") == "Landed | Landed | Stalled | Stalled"
    expect column(tab, ".summary.{method} p").starts_with("Lands 2 of 4.")
  }

  tab.click("Undo")
  expect_example_table(tab)
}

test "the table shows a foothold's own starting pose" {
  tab = open_tab("/")
  bend_second_knee(tab)
  expect column(tab, ".origin") == "Its own | Its own"
  expect column(tab, ".angles") == "0, 0, 0 | 0, 0, 0 | 0, -23, 75 | 34, -54, -5"
  tab.click("Follow on")
  expect column(tab, ".origin") == "Its own | Follows on"
}

test "removing the first foothold changes coordinate descent's rows, and not least squares'" {
  tab = open_stride()
  tab.click("Remove this foothold")
  expect column(tab, ".by-ccd .angles") == "-13, 0, 75 | 8, -29, -45 | 51, -70, -45"
  expect column(tab, ".by-ccd .badge") == "Stalled | Landed | Landed"
  expect column(tab, ".by-dls .angles") == "35, -73, 44 | 13, -64, 38 | 50, -100, 50"
  expect column(tab, ".ccd p").starts_with("Lands 2 of 3.")
  expect column(tab, ".dls p").starts_with("Lands 3 of 3.")
}

test "there's a table once there are two footholds, and one in the same place needs no turn" {
  tab = open_tab("/")
  expect tab.count(css(".stride")) == 0
  tab.click("Add a foothold")
  expect column(tab, ".turn") == "hip 0° | hip 0° | hip 0° | hip 0°"
  for _ in 0..10 { tab.click("Add a foothold") }
  expect tab.count(css(".stride .place")) == 12
}

test "a servo can't go round the back" {
  tab = open_tab("/")
  enter_overhead_stride(tab)
  expect column(tab, ".angles") == "170, 0 | 170, 0 | -170, 0 | -170, 0"
  expect column(tab, ".turn") == "hip 340° | hip 340° | hip 340° | hip 340°"
  for number in [1, 2] {
    select(tab, number)
    expect text(tab, ".remark h3") == "Landed in 0 steps | Landed in 0 steps"
  }
}

test "a verdict is never left over from another leg, tolerance or place" {
  tab = open_stride()
  enter(tab, "Hip segment length", "40")

  // This leg is 175 mm long, and the search has yet to get to the later footholds.
  expect not column(tab, ".verdict").contains("Within reach | Within reach")
  expect verdicts(tab) == "Out of reach | Out of reach | Out of reach | Within reach"
  enter(tab, "Tolerance", "20")
  expect verdicts(tab) == "Out of reach | Within reach | Out of reach | Within reach"

  hold(tab, :mouse, css(".dls .stage"), at: Point { x: 5.0, y: 5.0 })
  expect verdicts(tab) == "Not searched yet | Within reach | Out of reach | Within reach"
}

test "the damping changes only least squares' rows, and doesn't make the leg my own" {
  tab = open_stride()
  enter(tab, "Damping λ", "80")
  expect column(tab, ".by-ccd .angles") == "5, 0, 72 | 33, -41, -45 | 17, -62, 17 | 41, -96, 75"
  expect column(tab, ".by-dls .angles") == "42, -58, 49 | 32, -70, 48 | 12, -63, 41 | 48, -99, 56"
  expect column(tab, ".summary.dls p") == "Lands 4 of 4. Largest turn 41°."
  expect tab.is_disabled("My leg")
}
