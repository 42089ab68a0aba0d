// A joint with a zero keeps to the angles that its servo can turn to.
import test_tabs { BrowserTab, css, open_tab }
import ./mounting { unfold_servos }
import ./reading { enter, text }
import ./servo_numbers { copy_from, notice }

with test_tabs

fn open_unfolded(example: Str = "An easy step") -> BrowserTab {
  tab = open_tab("/")
  tab.click(example)
  unfold_servos(tab)
  tab
}

// The knee's minimum, maximum and starting angle.
fn knee(tab: BrowserTab) -> Text {
  ["minimum", "maximum", "starts at"].map(field => tab.value("Knee {field}")).join(" ")
}

test "both methods and the search keep to a servo's travel, until its zero is cleared" {
  tab = open_unfolded()
  enter(tab, "Knee servo zero", "30")
  expect copy_from(tab, ".dls") == "40, 9, 51"
  expect notice(tab) == "success: Copied 40, 9, 51. These angles land. ×"
  expect text(tab, ".dls .remark h3") == "Landed in 7 steps"
  expect text(tab, ".dls .gauge b") == "40° | -21° | 51°" and knee(tab) == "-140 0 -30"
  expect copy_from(tab, ".ccd") == "28, 30, 48" and copy_from(tab, ".reach") == "34, 20, 49"

  enter(tab, "Knee servo zero", "")
  expect knee(tab) == "-140 0 -30" and text(tab, ".dls .remark h3") == "Landed in 8 steps"
  expect copy_from(tab, ".dls") == "47, -32, 47"

  for _ in 0..2 { tab.click("Undo") }
  expect knee(tab) == "-140 0 -50" and copy_from(tab, ".dls") == "54, -40, 37"
}
