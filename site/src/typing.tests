// Any press that follows a number which was typed without Enter.
import test_tabs { BrowserTab, css, open_tab, wait }
import ./drawing/camera
import ./helpers/copies { copy_from }
import ./helpers/fields {
  enter, foothold_fields, is_target_near, moved_footholds, refusal, select, selected, settings,
  sliders, unfold_servos,
}
import ./helpers/opening { open_for, open_mounted, open_stride_for }
import ./helpers/pointers { Draggable, Pointer, number_of, pixel, point_at_place, press, ring_of }
import ./helpers/reading { number, text, units_per_mm }
import ./helpers/stride_table { table_places }
import ./rules/point { Point }

with test_tabs

// Presses on a button, a box or a field

// Scrolls down from the top, just far enough to see all of something.
fn scroll_to_see(tab: BrowserTab, target: Str, window_height: Int) {
  tab.scroll_by(css("h1"), 0.0, -5000.0)
  box = tab.bounding_box(target)
  tab.scroll_by(css("h1"), 0.0, box.y + box.height + 8.0 - F64(window_height))
}

test "Reversed takes the press that follows a typed zero" {
  pointer = each(Pointer.all)
  tab = open_for(pointer, 960, 940)
  unfold_servos(tab)
  scroll_to_see(tab, css(".mounting:last-child"), 940)
  tab.type("Hip servo zero", "90")
  press(tab, pointer, "Hip reversed")
  expect tab.is_checked("Hip reversed") and copy_from(tab, ".dls") == "36, -40, 37"
}

test "Add a foothold takes the press that follows a typed place" {
  pointer = each(Pointer.all)
  tab = open_for(pointer, 900, 900)
  scroll_to_see(tab, "Add a foothold", 900)
  tab.type("Forward", "220")
  press(tab, pointer, "Add a foothold")
  expect foothold_fields(tab) == ["220.0 170.0", "220.0 170.0"]
}

test "Add a joint takes the press that follows a typed length" {
  pointer = each(Pointer.all)
  tab = open_for(pointer, 900, 900)
  scroll_to_see(tab, "Add a joint", 900)
  tab.type("Hip segment length", "60")
  press(tab, pointer, "Add a joint")
  expect tab.count(css(".joint")) == 4 and tab.value("Hip segment length") == "60.0"
}

test "a number that's refused keeps its notice, and the press after it counts and takes the focus" {
  tab = open_for(:mouse, 960, 2400)
  unfold_servos(tab)
  enter(tab, "Knee maximum", "-10")
  tab.type("Knee servo zero", "0")
  press(tab, :mouse, "Knee reversed")
  expect settings(tab) == "blank, blank reversed, blank" and tab.is_focused("Knee reversed")
  expect refusal(tab, ".mounting").starts_with("Knee servo zero can’t be 0.")
}

test "a press copies no stale pose if its number takes the search's pose away" {
  pointer = each(Pointer.all)
  tab = open_for(pointer, 960, 2400)
  tab.set_clipboard("as it was")
  tab.type("Forward", "900")
  press(tab, pointer, css(".reach .copy"))
  expect tab.is_visible("The target is out of reach") and tab.copied() == "as it was"
}

test "a press that slides off its button is no click, but still enters the number" {
  tab = open_for(:mouse, 960, 2400)
  tab.type("Forward", "900")
  tab.point_at("Add a joint", 10.0, 10.0)
  tab.pointer_down()
  tab.point_at(css("h1"), 10.0, 10.0)
  tab.pointer_up()
  expect tab.is_visible("The target is out of reach") and tab.count(css(".joint")) == 3
}

// Controls of every kind, in orders that leave each one enabled when its turn comes.
const rounds: List<List<Text>> = [
  ["Knee reversed", css(".mounting:last-child .reversed"), "Add a joint", "Remove the toe"],
  ["Add a foothold", "Hip starts at", "Follow on", "Remove this foothold"],
  [css(".dls .copy"), css(".reach .copy"), css(".summary.ccd button"), "Start from this pose"],
  [css(".place", showing: "(-60, 190)"), "Close-up", css(".guide summary"), "Undo", "Twitching"],
  ["Walk", "Stop", "Play", "Pause", "Step", "Step shown"],
  ["Down", css(".damping label"), "Servos"],
]

test "any control does the same after a number, whether or not that was ended with Enter" {
  set_time_limit(120s)
  (pointer, controls) = (each(Pointer.all), each(rounds))

  // At this width, a gauge with a servo number takes a line of its own, and moves all below it.
  [entered, typed] = ["entered", "typed"].map(
    browser => open_for(pointer, 912, 2800, browser: browser)
  ) else panic("there are two tabs")
  for tab in [entered, typed] {
    for button in ["A stride", "Servos"] { tab.click(button) }
  }

  for control in controls {
    zero = if typed.value("Hip servo zero").is_empty() { "90" } else { "" }
    top = entered.bounding_box(css(".editor")).y
    enter(entered, "Hip servo zero", zero)
    expect entered.bounding_box(css(".editor")).y != top

    // The number itself stops a walk or a play.
    if control is not "Stop" | "Pause" { press(entered, pointer, control) }
    typed.type("Hip servo zero", zero)
    press(typed, pointer, control)
    wait(100ms)
    expect typed.screen() == entered.screen()
    for field in ["Down", "Damping λ"] {
      expect typed.is_focused(field) == entered.is_focused(field)
    }
  }
}

test "a zero that's typed without Enter is in the copy that follows it" {
  tab = open_mounted()
  tab.type("Hip servo zero", "80")
  expect copy_from(tab, ".reach") == "130, 125, 49"
  tab.type("Hip servo zero", "70")
  expect copy_from(tab, ".dls") == "124, 120, 53"
}

// Presses in a side view, or on a slider

test "a length that's typed without Enter is taken, and so is the drag that follows it" {
  tab = open_tab("/")
  tab.type("Knee segment length", "91")
  point_at_place(tab, 130.0, 170.0)
  tab.pointer_down()
  point_at_place(tab, 60.0, 120.0)
  tab.pointer_up()
  expect tab.value("Knee segment length") == "91.0" and is_target_near(tab, 60.0, 120.0)
}

test "a zero that's typed without Enter is taken, and so is a finger's drag that follows it" {
  tab = open_tab("/")
  tab.resize(1366, 1200)
  unfold_servos(tab)
  tab.type("Hip servo zero", "90")
  press(tab, :finger, css(".ccd .aim"), rightward: 40.0)

  // Another tab shows only what has taken effect.
  other = open_tab("/")
  expect settings(other) == "90, blank, blank" and number(other.value("Forward")) > 140.0
}

test "a limit that crosses the other is refused when a drag ends the typing, and the drag works" {
  tab = open_tab("/")
  tab.type("Hip maximum", "-61")
  point_at_place(tab, 130.0, 170.0)
  tab.pointer_down()
  point_at_place(tab, 60.0, 120.0)
  tab.pointer_up()
  expect (tab.value("Hip minimum"), tab.value("Hip maximum")) == ("-60", "90")
  expect refusal(tab, ".joint").contains("the hip’s minimum of -60°")
  expect is_target_near(tab, 60.0, 120.0)

  tab.reload()
  expect (tab.value("Hip minimum"), tab.value("Hip maximum")) == ("-60", "90")
  expect is_target_near(tab, 60.0, 120.0)
}

test "any drag works straight after typing in any kind of field, and both changes are kept" {
  set_time_limit(120s)
  (dragged, pointer) = (each(Draggable.all), each(Pointer.all))
  tab = open_tab("/")
  for (typed, entry) in [("Hip segment length", "95.5"), ("Hip maximum", "80"), ("Down", "160.5")] {
    tab.click("An easy step")
    before = Map.of(["Forward", "Hip starts at", "Knee starts at"], name => (name, tab.value(name)))
    tab.type(typed, entry)
    press(tab, pointer, dragged.handle, rightward: 40.0)

    // Another tab shows only what has taken effect.
    other = open_tab("/")
    expect other.value(typed) == entry and other.value(dragged.field) == tab.value(dragged.field)
    expect before.get(dragged.field) is some(was)
      and number(other.value(dragged.field)) > number(was) + 10.0
    other.close()
  }
}

test "any drag works straight after typing a limit that's refused, and is the only change" {
  set_time_limit(120s)
  (dragged, pointer) = (each(Draggable.all), each(Pointer.all))
  tab = open_tab("/")
  tab.type("Knee minimum", "1")
  press(tab, pointer, dragged.handle, rightward: 40.0)
  expect (tab.value("Knee minimum"), tab.value("Knee maximum")) == ("-140", "0")
  expect refusal(tab, ".joint").contains("the knee’s maximum of 0°")

  after = number(tab.value(dragged.field))
  tab.click("Undo")
  expect after > number(tab.value(dragged.field)) + 10.0 and tab.is_disabled("Undo")
  expect text(tab, ".examples [aria-pressed=true]") == "An easy step"
}

test "a drag of the target after typing its place moves that foothold, from the place typed" {
  tab = open_stride_for(:mouse)
  select(tab, 2)
  tab.type("Forward", "30")
  press(tab, :mouse, css(".dls .aim"), rightward: -20.0)
  expect selected(tab) == 2
  expect foothold_fields(tab) == ["60.0 190.0", "5.7 190.0", "-60.0 190.0", "0.0 160.0"]
}

test "a drag of a ring after typing a length moves only its own foothold" {
  pointer = each(Pointer.all)
  tab = open_stride_for(pointer)
  before = foothold_fields(tab)
  tab.type("Hip segment length", "60")
  press(tab, pointer, ring_of(2), rightward: -20.0)
  expect tab.value("Hip segment length") == "60.0" and moved_footholds(tab, before) == [2]
}

test "a click on a number after typing selects that foothold for the next entry" {
  pointer = each(Pointer.all)
  tab = open_stride_for(pointer)
  select(tab, 2)
  tab.click("Add a foothold")
  tab.type("Forward", "-30")
  press(tab, pointer, number_of(3))
  enter(tab, "Down", "170")
  expect foothold_fields(tab)[1..3] == ["0.0 190.0", "-30.0 170.0"]
}

// Each of these moves the handles: by moving one, by a new scale, or by pushing down the side view.
const entries: List<(Text, Text)> = [
  ("Forward", "30.0"), ("Hip segment length", "60.0"), ("Hip servo zero", "90"),
]

// At this width, the side views are one above the other, and a servo number needs a line of its
// own.
fn open_narrow(pointer: Pointer) -> BrowserTab {
  tab = open_for(pointer, 460, 3000)
  tab.click("Servos")
  tab
}

// Selects the second foothold of the example's stride, and types a number without Enter.
fn begin_typing(tab: BrowserTab, field: Str, entry: Str) {
  tab.click("A stride")
  select(tab, 2)
  tab.type(field, entry)
}

test "after any number, a press takes the handle that was seen, and moves it as far as the pointer" {
  set_time_limit(120s)
  (pointer, (field, entry)) = (each(Pointer.all), each(entries))
  tab = open_narrow(pointer)
  begin_typing(tab, field, entry)
  tab.press("enter")
  (entered, start) = (table_places(tab), sliders(tab))
  mm_per_pixel = camera.width / tab.bounding_box(css(".dls .stage")).width / units_per_mm(tab)

  // A pixel is a slip, which leaves a click a click.
  for (handle, leftward, foothold) in [
    (css(".dls .aim"), 20.0, 2),
    (ring_of(3), 20.0, 3),
    (ring_of(4), 1.0, 4),
    (number_of(1), 20.0, 1),
    (number_of(3), 1.0, 3),
  ] {
    begin_typing(tab, field, entry)
    press(tab, pointer, handle, rightward: -leftward)
    expect selected(tab) == foothold and tab.count(css(".toast")) == 0
    var wanted = copy entered
    if leftward > 1.0 { wanted[foothold - 1].x -= leftward * mm_per_pixel }
    for at, place in table_places(tab) { expect (place - wanted[at]).length() < 0.2 }
    expect tab.count(css(".stride .origin", text: "Its own")) == 1
  }

  begin_typing(tab, field, entry)
  press(tab, pointer, css(".dls .bend-0"), rightward: -20.0)
  expect selected(tab) == 2 and table_places(tab) == entered and tab.is_enabled("Follow on")
  expect sliders(tab)[0] < start[0] and sliders(tab)[1..] == start[1..]
}

test "after any number, a click on no handle brings the target to the place that was seen" {
  set_time_limit(120s)
  (field, entry) = each(entries)
  tab = open_narrow(:mouse)
  begin_typing(tab, field, entry)
  seen = Point { x: 120.0, y: 100.0 }
  press(tab, :mouse, css(".dls .stage"), at: pixel(tab, seen.x, seen.y))
  expect (table_places(tab)[1] - seen).length() < 2.0
  expect field == "Forward" or tab.value(field) == entry
}
