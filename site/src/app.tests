import test_tabs { css, open_tab }
import ./reading { rounded_places, text }

with test_tabs

test "an example's leg, target and error are drawn to scale" {
  tab = open_tab("/")
  tab.click("Straight knee")
  expect text(tab, ".examples [aria-pressed=true]") == "Straight knee"
  expect rounded_places(tab, ".dls .bones") == [(0, 0), (0, 90), (0, 180), (0, 225)]
  expect rounded_places(tab, ".dls .error") == [(0, 225), (0, 190)]
  expect rounded_places(tab, ".dls .foothold", name: "transform") == [(0, 190)]
  expect tab.count(css(".dls .servo.at-limit")) == 1
}

test "the close-up draws the same leg larger" {
  tab = open_tab("/")
  (scale, drawn) = (reading.units_per_mm(tab), rounded_places(tab, ".ccd .bones"))
  tab.click("Close-up")
  expect reading.units_per_mm(tab) > 1.3 * scale and rounded_places(tab, ".ccd .bones") == drawn
}
