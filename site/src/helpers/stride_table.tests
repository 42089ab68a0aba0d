// Reads back the table of a stride.
import test_tabs { BrowserTab, css, wait }
import ../rules/point { Point }
import ./copies { copy_stride, toast }
import ./fields { select }
import ./reading { pairs, text }

pub fn column(tab: BrowserTab, selector: Str) -> Text {
  text(tab, ".stride {selector}").replace("Turn: ", "")
}

// The search takes the footholds one to a frame.
pub fn verdicts(tab: BrowserTab) -> Text {
  wait(300ms)
  column(tab, ".verdict")
}

// Where each foothold is, in millimeters.
pub fn table_places(tab: BrowserTab) -> List<Point> {
  tab.texts(css(".stride .place")).map(row => pairs(row.replace(", ", ",").replace("(", ""))[0])
}

const ccd_rows = "5, 0, 72 | 33, -41, -45 | 17, -62, 17 | 41, -96, 75"
const dls_rows = "46, -63, 45 | 35, -73, 44 | 13, -64, 38 | 50, -100, 50"

pub fn expect_example_table(tab: BrowserTab) {
  expect column(tab, ".place") == "1 (60, 190) | 2 (0, 190) | 3 (-60, 190) | 4 (0, 160)"
  expect verdicts(tab) == "Within reach | Within reach | Within reach | Within reach"
  expect column(tab, ".origin") == "Its own | Follows on | Follows on | Follows on"
  expect tab.count(css(".stride .badge", text: "Landed")) == 8
  expect column(tab, ".by-ccd .angles") == ccd_rows and column(tab, ".by-dls .angles") == dls_rows
  expect column(tab, ".by-ccd .turn") == "knee 96° | ankle 117° | ankle 62° | ankle 58°"
  expect column(tab, ".by-dls .turn") == "knee 37° | hip 11° | hip 22° | hip 37°"
  expect column(tab, ".summary p")
    == "Lands 4 of 4. Largest turn 117°. | Lands 4 of 4. Largest turn 37°."
}

pub fn expect_stride_with_zeros_of_90(tab: BrowserTab) {
  expect tab.texts(css(".summary p")).all(summary => summary.starts_with("Lands 3 of 4."))
  expect tab.texts(css(".by-ccd .angles"))[3] == "37, -90, 75"
  expect tab.texts(css(".by-dls .angles"))[3] == "40, -90, 75"
  expect tab.texts(css(".stride .badge"))[6..] == ["Stalled", "Stalled"]
  select(tab, 4)
  expect tab.texts(css(".stride .verdict"))[3] == "Within reach"

  expect copy_stride(tab, "dls") == "136, 27, 135\n125, 17, 134\n103, 26, 128\n130, 0, 165"
  expect toast(tab) == "warning: Copied 4 rows. They miss foothold 4. ×"
}

// The stride of `open_stride_with_offered_start`, once its knee has a zero of 70.
pub fn expect_stride_with_knee_zero_of_70(tab: BrowserTab) {
  expect column(tab, ".origin") == "Its own | Follows on | Follows on | Its own"
  expect column(tab, ".by-ccd .angles") == "5, 0, 72 | 33, -41, -45 | 17, -62, 17 | 51, -70, -45"
  expect column(tab, ".by-dls .angles") == "45, -62, 45 | 32, -70, 49 | 11, -62, 42 | 52, -70, -45"
  expect column(tab, ".summary.dls p") == "Lands 3 of 4. Largest turn 90°."
  expect copy_stride(tab, "dls") == "135, 8, 135\n122, 0, 139\n101, 8, 132\n142, 0, 45"
  expect toast(tab) == "warning: Copied 4 rows. They miss foothold 4. ×"
}
