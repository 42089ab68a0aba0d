// What a drag does once it has hold of something, and how it ends. What it takes hold of is in
// picking.tests, and a drag that follows a typed number is in typing.tests.
import test_tabs { BrowserTab, css, open_blank_tab, open_tab }
import ./helpers/auditing { audit }
import ./helpers/fields { is_target_near, select }
import ./helpers/opening { open_stride, open_with }
import ./helpers/pointers { Draggable, hold, middle, pixel, point_at_place, stage }
import ./helpers/reading { gauges, number, places, rounded_places, text, units_per_mm }
import ./rules/leg
import ./rules/point { Point }
import ./rules/samples { random_setup }
import ./rules/setup { Setup }
import ./rules/target { Target }

with test_tabs

test "both legs follow the target while it's dragged, and it stays where it's dropped" {
  tab = open_tab("/")
  point_at_place(tab, 60.0, 60.0)
  tab.pointer_down()
  expect is_target_near(tab, 60.0, 60.0)
  point_at_place(tab, 150.0, 150.0)
  expect text(tab, ".panel .badge") == "Landed | Landed"
  expect (places(tab, ".dls .bones")[3] - Point { x: 150.0, y: 150.0 }).length() < 5.0

  tab.pointer_up()
  point_at_place(tab, 0.0, 100.0)
  expect is_target_near(tab, 150.0, 150.0)
}

test "a target that's taken by its edge doesn't jump, and Escape puts it back" {
  tab = open_tab("/")
  point_at_place(tab, 140.0, 170.0)
  tab.pointer_down()
  expect tab.value("Forward") == "130.0"
  point_at_place(tab, 60.0, 120.0)
  expect is_target_near(tab, 50.0, 120.0)

  tab.press("escape")
  point_at_place(tab, 20.0, 120.0)
  tab.pointer_up()
  expect (tab.value("Forward"), tab.value("Down")) == ("130.0", "170.0")
}

test "dragging a handle rewinds, and bends just that joint, as far as its limit" {
  tab = open_tab("/")
  point_at_place(tab, -15.6, 88.6)
  tab.pointer_down()
  point_at_place(tab, 100.0, -60.0)
  tab.pointer_up()
  expect text(tab, ".dls .gauge b") == "90° | -50° | 30°"
  expect text(tab, ".count").starts_with("Step 0 of") and tab.value("Forward") == "130.0"
}

test "a second finger doesn't take over a drag, and an interrupted one is called off" {
  tab = open_blank_tab()
  tab.add_touch_screen()
  tab.visit("/")
  (from, to, elsewhere) =
    (pixel(tab, 130.0, 170.0), pixel(tab, 60.0, 120.0), pixel(tab, -15.6, 88.6))
  tab.finger_down(stage, from.x, from.y)
  tab.finger_move(stage, to.x, to.y)
  tab.finger_down(stage, elsewhere.x, elsewhere.y, finger: 2)
  tab.finger_move(stage, from.x, from.y, finger: 2)
  tab.finger_up(finger: 2)
  expect is_target_near(tab, 60.0, 120.0) and tab.value("Hip starts at") == "-10"

  tab.cancel_touch()
  expect tab.value("Forward") == "130.0"
}

test "the arrow keys move the target" {
  tab = open_tab("/")
  tab.press_in(css(".ccd .aim"), "left")
  tab.press_in(css(".ccd .aim"), "shift+up")
  expect rounded_places(tab, ".dls .foothold", name: "transform") == [(129, 160)]
}

test "a whole drag is one step to undo" {
  tab = open_tab("/")
  point_at_place(tab, 60.0, 60.0)
  tab.pointer_down()
  point_at_place(tab, 90.0, 90.0)
  tab.pointer_up()
  tab.click("Undo")
  expect tab.value("Forward") == "130.0" and tab.is_disabled("Undo")
}

test "an undo in the middle of a drag ends the drag" {
  tab = open_tab("/")
  tab.click("Twitching")
  point_at_place(tab, -100.0, 60.0)
  tab.pointer_down()
  tab.press("ctrl+z")
  point_at_place(tab, 90.0, 90.0)
  tab.pointer_up()
  expect text(tab, ".examples [aria-pressed=true]") == "An easy step"
}

// In a shorter window, reaching the Copy buttons would scroll the side view away from the pointer.
fn open_tall(given: Setup) -> BrowserTab {
  tab = open_with(given)
  tab.resize(1280, 1400)
  tab
}

test "what's drawn, declared and copied in the middle of a drag is for where the target is now" {
  set_time_limit(120s)
  given = random_setup(each(9..15))
  tab = open_tall(given)
  (home, foot) = (given.target_at(0).point(), given.first_start().foot())
  point_at_place(tab, home.x, home.y)
  tab.pointer_down()
  for place in [(home + foot) / 2.0, Point {}, foot] {
    point_at_place(tab, place.x, place.y)
    held = Target {
      ..given.target_at(0),
      forward: leg.to_mm(number(tab.value("Forward"))),
      down: leg.to_mm(number(tab.value("Down"))),
    }

    expect (held.point() - place).length() * units_per_mm(tab) < 3.0
    audit(tab, given.segments, held)
  }

  tab.press("escape")
  audit(tab, given.segments, given.target_at(0))
}

test "a starting pose that's dragged right round the hip keeps the rules all the way" {
  set_time_limit(120s)
  given = random_setup(each(9..15))
  tab = open_tall(given)
  knee = given.first_start().points()[1]
  point_at_place(tab, knee.x, knee.y)
  tab.pointer_down()
  var hip_angles = Set<Text>()
  for bearing in [0.0, 90.0, 180.0, 270.0] {
    place = Point.polar(knee.length(), bearing)
    point_at_place(tab, place.x, place.y)
    hip_angles.add(tab.value("Hip starts at"))
    expect gauges(tab, ".dls")[0] == number(tab.value("Hip starts at"))
    audit(tab, given.segments, given.target_at(0))
  }

  expect hip_angles.size > 1
}

test "a slider whose touch is interrupted doesn't leave an angle that a reload would lose" {
  tab = open_tab("/")
  tab.finger_down("Hip starts at", 60.0, 8.0)
  tab.finger_move("Hip starts at", 120.0, 8.0)
  expect tab.value("Hip starts at") != "-10"

  tab.cancel_touch()
  shown = tab.value("Hip starts at")
  tab.reload()
  expect tab.value("Hip starts at") == shown
}

test "any drag that's interrupted is called off, and leaves nothing to undo" {
  set_time_limit(120s)
  tab = open_tab("/")
  dragged = each(Draggable.all)
  hold(tab, :finger, dragged.handle, rightward: 40.0)
  before = open_tab("/").value(dragged.field)
  expect tab.value(dragged.field) != before

  tab.cancel_touch()
  expect tab.value(dragged.field) == before and tab.is_disabled("Undo")
  expect text(tab, ".examples [aria-pressed=true]") == "An easy step"
}

test "a bend begins from the pose in the view that's dragged, and both methods start from it" {
  (panel, lower_joints) = each((".ccd", [-41.0, -45.0]), (".dls", [-73.0, 44.0]))
  tab = open_stride()
  select(tab, 3)
  square = css("{panel} .bend-0")
  for is_kept in [false, true] {
    tab.point_at(square, 16.0, 16.0)
    tab.pointer_down()
    tab.point_at(square, 40.0, 10.0)
    if not is_kept { tab.press("escape") }
    tab.pointer_up()
    expect tab.is_enabled("Follow on") == is_kept
  }

  bent = gauges(tab, ".ccd")
  expect bent[0] > 40.0 and bent[1..] == lower_joints and gauges(tab, ".dls") == bent
}

test "a square that's pushed against its limit leaves a foothold following on" {
  tab = open_stride()
  select(tab, 2)

  // Coordinate descent starts there with its knee straight, which is as far as that goes. That
  // square is under the edge of the target's handle.
  point_at_place(tab, 15.7, 179.3)
  tab.pointer_down()
  point_at_place(tab, 100.0, 150.0)
  tab.pointer_up()
  expect text(tab, ".ccd .gauge b") == "5° | 0° | 72°" and tab.is_disabled("Follow on")
}

test "a slider that's dragged away and back doesn't leave a pose that a reload would lose" {
  tab = open_stride()
  select(tab, 2)
  slider = "Hip starts at"
  center = middle(tab, slider).x
  tab.point_at(slider, center, 8.0)
  tab.pointer_down()
  tab.pointer_up()
  halfway = tab.value(slider)
  tab.click("Follow on")

  // The thumb is at least squares' 46°, in a range from -60° to 90°.
  thumb = center + (2.0 * center - 16.0) * (46.0 - number(halfway)) / 150.0
  tab.point_at(slider, thumb, 8.0)
  tab.pointer_down()
  for x in [center, thumb] { tab.point_at(slider, x, 8.0) }
  tab.pointer_up()
  expect tab.value(slider) == "46"

  shown = text(tab, ".stride .origin")
  tab.reload()
  expect text(tab, ".stride .origin") == shown
}
