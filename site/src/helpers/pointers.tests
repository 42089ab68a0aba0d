// Presses and drags, with a mouse or a finger.
import test_tabs { BrowserTab, css }
import ../drawing/camera
import ../rules/point { Point }
import ./reading { hip, units_per_mm }

pub type Pointer = mouse | finger

// In pixels from something's corner.
pub fn middle(tab: BrowserTab, target: Str) -> Point {
  box = tab.bounding_box(target)
  Point { x: box.width, y: box.height } / 2.0
}

// Goes down on something, at its middle unless `at` says where, and slides some pixels sideways.
pub fn hold(
  tab: BrowserTab,
  pointer: Pointer,
  target: Str,
  at: Point? = none,
  rightward: F64 = 0.0,
) {
  // What's pressed may move, so the slide is measured from the page's corner.
  page = css(".page")
  (box, origin) = (tab.bounding_box(target), tab.bounding_box(page))
  from = at else middle(tab, target)
  to = from + Point { x: box.x - origin.x + rightward, y: box.y - origin.y }
  if pointer == :finger {
    tab.finger_down(target, from.x, from.y)
    if rightward != 0.0 { tab.finger_move(page, to.x, to.y) }
  } else {
    tab.point_at(target, from.x, from.y)
    tab.pointer_down()
    if rightward != 0.0 { tab.point_at(page, to.x, to.y) }
  }
}

// The same, and then lets go, whatever is under the pointer by then.
pub fn press(
  tab: BrowserTab,
  pointer: Pointer,
  target: Str,
  at: Point? = none,
  rightward: F64 = 0.0,
) {
  hold(tab, pointer, target, at: at, rightward: rightward)
  if pointer == :finger { tab.finger_up() } else { tab.pointer_up() }
}

// One of each kind of thing that's dragged, and the field that grows as it goes to the right.
pub table Draggable | handle: Text        | field: Str {
  target            | css(".ccd .aim")    | "Forward"
  square            | css(".ccd .bend-0") | "Hip starts at"
  slider            | "Knee starts at"    | "Knee starts at"
}

// A foothold's two handles in least squares' side view.
pub fn number_of(foothold: Int) -> Text { css(".dls .tag", text: "{foothold}") }
pub fn ring_of(foothold: Int) -> Text { css(".dls .other[title=\"Foothold {foothold}\"]") }

// Coordinate descent's side view.
pub const stage = css(".ccd .stage")

// The pixel of either side view that shows a place.
pub fn pixel(tab: BrowserTab, x: F64, y: F64) -> Point {
  drawn = hip(tab) + Point { x, y } * units_per_mm(tab)
  drawn * (tab.bounding_box(stage).width / camera.width)
}

pub fn point_at_place(tab: BrowserTab, x: F64, y: F64) {
  at = pixel(tab, x, y)
  tab.point_at(stage, at.x, at.y)
}
