// What the gauges show and the buttons copy, once the servos are set.
import test_tabs { BrowserTab, css, open_tab, wait }
import ./helpers/copies { RefusingCopier, copy_from, copy_stride, toast }
import ./helpers/fields { enter, select, settings, unfold_servos }
import ./helpers/opening { open_mounted }
import ./helpers/reading { gauges, number, panels, text }
import ./helpers/stride_table { expect_example_table }
import ./state/copier { Copier }

with test_tabs

fn open_mounted_stride() -> BrowserTab {
  tab = open_mounted(example: "A stride")
  tab.click("Hip reversed")
  tab
}

test "each Copy angles gives servo numbers, which the gauges show beside the joints' own angles" {
  tab = open_mounted()
  expect text(tab, ".dls .remark h3") == "Landed in 9 steps"
  expect text(tab, ".dls .gauge b") == "54° | -40° | 37°"
  expect text(tab, ".dls .gauge .servo-number") == "144 | 120 | 53"
  expect copy_from(tab, ".dls") == "144, 120, 53"
  expect toast(tab) == "success: Copied 144, 120, 53. These angles land. ×"
  expect copy_from(tab, ".ccd") == "118, 160, 42"
  expect text(tab, ".reach b") == "50, -35, 41" and copy_from(tab, ".reach") == "140, 125, 49"
}

test "a rewound step is copied as servo numbers, and the sliders keep the joints' own angles" {
  tab = open_mounted()
  tab.click("Rewind")
  for panel in panels {
    expect copy_from(tab, panel) == "80, 110, 60"
    expect toast(tab) == "warning: Copied 80, 110, 60. These angles miss by 246.1 mm. ×"
  }

  expect text(tab, ".start-angle b") == "-10° | -50° | 30°"
}

test "a stride is copied as servo numbers, and its table is as before" {
  tab = open_mounted_stride()
  expect_example_table(tab)
  expect copy_stride(tab, "dls") == "44, 97, 45\n55, 87, 46\n77, 96, 52\n40, 60, 40"
  expect toast(tab) == "success: Copied 4 rows. They all land. ×"
}

test "a refused copy's notice gives the servo numbers" with Copier = RefusingCopier {} {
  tab = open_mounted_stride()
  tab.click(css(".summary.dls button"))
  expect toast(tab)
    == "error: This browser wouldn’t copy the stride. Its rows are: 44, 97, 45 55, 87, 46 77, 96, 52 40, 60, 40 ×"
  tab.click(css(".dls .copy"))
  expect toast(tab) == "error: This browser wouldn’t copy the angles. They are 44, 97, 45. ×"
}

test "reversing does nothing while the zero is blank" {
  tab = open_tab("/")
  unfold_servos(tab)
  tab.click("Knee reversed")
  expect copy_from(tab, ".dls") == "54, -40, 37" and tab.count(css(".servo-number")) == 0
  enter(tab, "Knee servo zero", "20")
  expect copy_from(tab, ".dls") == "54, 60, 37"
  expect text(tab, ".dls .gauge:nth-child(2) .servo-number") == "60"
    and tab.count(css(".dls .servo-number")) == 1
  enter(tab, "Knee servo zero", "")
  expect copy_from(tab, ".dls") == "54, -40, 37"
  tab.click("Undo")
  expect copy_from(tab, ".dls") == "54, 60, 37"
}

test "the numbers outlast a reload and an example" {
  tab = open_mounted()
  tab.reload()
  expect copy_from(tab, ".dls") == "144, 120, 53"
  tab.click("An easy step")
  expect settings(tab) == "blank, blank, blank" and copy_from(tab, ".dls") == "54, -40, 37"
  tab.click("My leg")
  expect copy_from(tab, ".dls") == "144, 120, 53"
}

test "the gauges show servo numbers during a walk" {
  tab = open_mounted_stride()
  tab.click("Walk")
  wait(600ms)
  [hip, knee, ankle] = gauges(tab, ".dls") else panic("there aren't three gauges")
  expect 35.0 < hip < 46.0
  expect tab.texts(css(".dls .servo-number")).map(shown => number(shown))
    == [90.0 - hip, 160.0 + knee, 90.0 - ankle]
}

test "a servo may be sent 0 or 180, and never a number beyond them" {
  tab = open_mounted()
  enter(tab, "Hip servo zero", "126")
  enter(tab, "Knee servo zero", "40")
  tab.type("Hip starts at", "54")
  tab.type("Ankle starts at", "37")
  expect copy_from(tab, ".dls") == "180, 0, 53"
  expect toast(tab) == "success: Copied 180, 0, 53. These angles land. ×"

  enter(tab, "Hip servo zero", "127")
  enter(tab, "Knee servo zero", "39")
  expect copy_from(tab, ".dls") == "180, 0, 53" and text(tab, ".dls .gauge b") == "53° | -39° | 37°"
}

test "twelve rows of four joints are copied as each foothold's Copy angles gives them" {
  set_time_limit(120s)
  tab = open_mounted_stride()
  tab.click("Add a joint")
  enter(tab, "Toe servo zero", "70")
  for _ in 0..8 { tab.click("Add a foothold") }
  for method in ["ccd", "dls"] {
    var lines = List<Text>()
    for number in 1..=12 {
      select(tab, number)
      lines.push(copy_from(tab, ".panel.{method}"))
      expect tab.texts(css(".{method} .servo-number")).join(", ") == lines[number - 1]
    }

    expect copy_stride(tab, method) == lines.join("\n")
  }
}

test "the search's button and a method's give the same numbers for the same pose" {
  tab = open_mounted()
  tab.click("Start from this pose")
  for section in [".reach", ".ccd", ".dls"] { expect copy_from(tab, section) == "140, 125, 49" }
}
