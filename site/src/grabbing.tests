// Which foothold or square a press in a side view takes.
import test_tabs { BrowserTab, css }
import ./pressing { Pointer, open_for }
import ./reading { enter, foothold_fields, select, selected }
import ./rules/point { Point }

with test_tabs

const page = css(".page")

fn open_stride(pointer: Pointer) -> BrowserTab {
  tab = open_for(pointer, 1366, if pointer == :mouse { 768 } else { 1024 })
  tab.click("A stride")
  tab
}

// In pixels from the page's corner.
fn middle(tab: BrowserTab, target: Str) -> Point {
  (box, origin) = (tab.bounding_box(target), tab.bounding_box(page))
  Point { x: box.x - origin.x + box.width / 2.0, y: box.y - origin.y + box.height / 2.0 }
}

// It's a click if it goes no pixels to the left.
fn press(tab: BrowserTab, pointer: Pointer, at: Point, leftward: F64 = 0.0) {
  if pointer == :finger {
    tab.finger_down(page, at.x, at.y)
    if leftward > 0.0 { tab.finger_move(page, at.x - leftward, at.y) }
    tab.finger_up()
  } else {
    tab.point_at(page, at.x, at.y)
    tab.pointer_down()
    if leftward > 0.0 { tab.point_at(page, at.x - leftward, at.y) }
    tab.pointer_up()
  }
}

fn number_of(foothold: Int) -> Text { css(".dls .tag", text: "{foothold}") }
fn ring_of(foothold: Int) -> Text { css(".dls .other[title=\"Foothold {foothold}\"]") }

// The footholds that aren't where they were.
fn moved(tab: BrowserTab, before: [Text]) -> List<Int> {
  var found = List<Int>()
  for at, place in foothold_fields(tab) {
    if place != before[at] { found.push(at + 1) }
  }

  found
}

test "a drag of the target after typing its place moves that foothold, from the place typed" {
  tab = open_stride(:mouse)
  select(tab, 2)
  tab.type("Forward", "30")
  press(tab, :mouse, middle(tab, css(".dls .aim")), leftward: 20.0)
  expect selected(tab) == 2
  expect foothold_fields(tab) == ["60.0 190.0", "5.7 190.0", "-60.0 190.0", "0.0 160.0"]
}

test "a drag of a ring after typing a length moves only its own foothold" {
  pointer = each(Pointer.all)
  tab = open_stride(pointer)
  before = foothold_fields(tab)
  tab.type("Hip segment length", "60")
  press(tab, pointer, middle(tab, ring_of(2)), leftward: 20.0)
  expect tab.value("Hip segment length") == "60.0" and moved(tab, before) == [2]
}

test "a click on a number after typing selects that foothold for the next entry" {
  pointer = each(Pointer.all)
  tab = open_stride(pointer)
  select(tab, 2)
  tab.click("Add a foothold")
  tab.type("Forward", "-30")
  press(tab, pointer, middle(tab, number_of(3)))
  enter(tab, "Down", "170")
  expect foothold_fields(tab)[1..3] == ["0.0 190.0", "-30.0 170.0"]
}
