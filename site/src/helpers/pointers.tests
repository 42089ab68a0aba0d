// Presses and drags, with a mouse or a finger.
import test_tabs { BrowserTab, css }
import ../drawing/camera
import ../rules/point { Point }
import ./reading { hip, units_per_mm }

pub type Pointer = mouse | finger

const whole_page = css(".page")

fn corner(tab: BrowserTab, target: Str) -> Point {
  box = tab.bounding_box(target)
  Point { x: box.x, y: box.y }
}

// In pixels from something's corner.
pub fn middle(tab: BrowserTab, target: Str) -> Point {
  box = tab.bounding_box(target)
  Point { x: box.width, y: box.height } / 2.0
}

// Goes down on something, at its middle unless `at` says where, and slides some pixels sideways.
pub fn hold(
  tab: BrowserTab,
  pointer: Pointer,
  target: Str,
  at: Point? = none,
  rightward: F64 = 0.0,
) {
  from = at else middle(tab, target)

  // What's pressed may move, so the slide's end is measured first, from the page's corner.
  slide_end: Point? = if rightward == 0.0 {
    none
  } else {
    corner(tab, target) - corner(tab, whole_page) + from + Point { x: rightward }
  }

  if pointer == :finger {
    tab.finger_down(target, from.x, from.y)
    if slide_end is some(to) { tab.finger_move(whole_page, to.x, to.y) }
  } else {
    tab.point_at(target, from.x, from.y)
    tab.pointer_down()
    if slide_end is some(to) { tab.point_at(whole_page, to.x, to.y) }
  }
}

// The same, and then lets go, whatever is under the pointer by then.
pub fn press(
  tab: BrowserTab,
  pointer: Pointer,
  target: Str,
  at: Point? = none,
  rightward: F64 = 0.0,
) {
  hold(tab, pointer, target, at: at, rightward: rightward)
  if pointer == :finger { tab.finger_up() } else { tab.pointer_up() }
}

// One of each kind of thing that's dragged, and the field that grows as it goes to the right.
pub table Draggable | handle: Text        | field: Str {
  target            | css(".ccd .aim")    | "Forward"
  square            | css(".ccd .bend-0") | "Hip starts at"
  slider            | "Knee starts at"    | "Knee starts at"
}

// A foothold's two handles in least squares' side view.
pub fn number_of(foothold: Int) -> Text { css(".dls .tag", text: "{foothold}") }
pub fn ring_of(foothold: Int) -> Text { css(".dls .other[title=\"Foothold {foothold}\"]") }

// Coordinate descent's side view.
pub const stage = css(".ccd .stage")

// The pixel of either side view that shows a place.
pub fn pixel(tab: BrowserTab, x: F64, y: F64) -> Point {
  drawn = hip(tab) + Point { x, y } * units_per_mm(tab)
  drawn * (tab.bounding_box(stage).width / camera.width)
}

pub fn point_at_place(tab: BrowserTab, x: F64, y: F64) {
  at = pixel(tab, x, y)
  tab.point_at(stage, at.x, at.y)
}
