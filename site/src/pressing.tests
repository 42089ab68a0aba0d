// A press that follows a number which was typed without Enter.
import test_tabs { BoundingBox, BrowserTab, css, wait }
import ./helpers/copies { copy_from }
import ./helpers/fields { enter, foothold_fields, refusal, settings, unfold_servos }
import ./helpers/opening { open_for }
import ./helpers/pointers { Pointer, press }
import ./rules/point { Point }

with test_tabs

// Scrolls down from the top, just far enough to see all of something.
fn scroll_to_see(tab: BrowserTab, target: Str, window_height: Int) {
  tab.scroll_by(css("h1"), 0.0, -5000.0)
  box = tab.bounding_box(target)
  tab.scroll_by(css("h1"), 0.0, box.y + box.height + 8.0 - F64(window_height))
}

test "Reversed takes the press that follows a typed zero" {
  pointer = each(Pointer.all)
  tab = open_for(pointer, 960, 940)
  unfold_servos(tab)
  scroll_to_see(tab, css(".mounting:last-child"), 940)
  tab.type("Hip servo zero", "90")
  press(tab, pointer, "Hip reversed")
  expect tab.is_checked("Hip reversed") and copy_from(tab, ".dls") == "36, -40, 37"
}

test "Add a foothold takes the press that follows a typed place" {
  pointer = each(Pointer.all)
  tab = open_for(pointer, 900, 900)
  scroll_to_see(tab, "Add a foothold", 900)
  tab.type("Forward", "220")
  press(tab, pointer, "Add a foothold")
  expect foothold_fields(tab) == ["220.0 170.0", "220.0 170.0"]
}

test "Add a joint takes the press that follows a typed length" {
  pointer = each(Pointer.all)
  tab = open_for(pointer, 900, 900)
  scroll_to_see(tab, "Add a joint", 900)
  tab.type("Hip segment length", "60")
  press(tab, pointer, "Add a joint")
  expect tab.count(css(".joint")) == 4 and tab.value("Hip segment length") == "60.0"
}

test "a number that's refused keeps its notice, and the press after it counts and takes the focus" {
  tab = open_for(:mouse, 960, 2400)
  unfold_servos(tab)
  enter(tab, "Knee maximum", "-10")
  tab.type("Knee servo zero", "0")
  press(tab, :mouse, "Knee reversed")
  expect settings(tab) == "blank, blank reversed, blank" and tab.is_focused("Knee reversed")
  expect refusal(tab, ".mounting").starts_with("Knee servo zero can’t be 0.")
}

test "a press copies no stale pose if its number takes the search's pose away" {
  pointer = each(Pointer.all)
  tab = open_for(pointer, 960, 2400)
  tab.set_clipboard("as it was")
  tab.type("Forward", "900")
  press(tab, pointer, css(".reach .copy"))
  expect tab.is_visible("The target is out of reach") and tab.copied() == "as it was"
}

test "a press that slides off its button is no click, but still enters the number" {
  tab = open_for(:mouse, 960, 2400)
  tab.type("Forward", "900")
  tab.point_at("Add a joint", 10.0, 10.0)
  tab.pointer_down()
  tab.point_at(css("h1"), 10.0, 10.0)
  tab.pointer_up()
  expect tab.is_visible("The target is out of reach") and tab.count(css(".joint")) == 3
}

test "a press on a refusal's notice puts it away, and works no control that it hides" {
  set_time_limit(120s)
  pointer = each(Pointer.all)
  tab = open_for(pointer, 960, 2400)
  unfold_servos(tab)
  before = tab.screen()
  for (field, hidden) in [
    ("Hip servo zero", css(".mounting:nth-of-type(2) .reversed")),
    ("Knee maximum", "Knee starts at"),
    ("Tolerance", "Add a foothold"),
  ] {
    enter(tab, field, "999")
    (refused, control) = (tab.bounding_box(css(".editor [role=alert]")), tab.bounding_box(hidden))
    (x, y) = (control.x + 8.0, max(control.y, refused.y) + 4.0)
    expect refused.overlaps(BoundingBox { x, y, width: 1.0, height: 1.0 })
    press(tab, pointer, css(".page"), at: Point { x, y })
    expect tab.screen() == before
  }
}

// Controls of every kind, in orders that leave each one enabled when its turn comes.
const rounds: List<List<Text>> = [
  ["Knee reversed", css(".mounting:last-child .reversed"), "Add a joint", "Remove the toe"],
  ["Add a foothold", "Hip starts at", "Follow on", "Remove this foothold"],
  [css(".dls .copy"), css(".reach .copy"), css(".summary.ccd button"), "Start from this pose"],
  [css(".place", showing: "(-60, 190)"), "Close-up", css(".guide summary"), "Undo", "Twitching"],
  ["Walk", "Stop", "Play", "Pause", "Step", "Step shown"],
  ["Down", css(".damping label"), "Servos"],
]

test "any control does the same after a number, whether or not that was ended with Enter" {
  set_time_limit(120s)
  (pointer, controls) = (each(Pointer.all), each(rounds))

  // At this width, a gauge with a servo number takes a line of its own, and moves all below it.
  [entered, typed] = ["entered", "typed"].map(
    browser => open_for(pointer, 912, 2800, browser: browser)
  ) else panic("there are two tabs")
  for tab in [entered, typed] {
    for button in ["A stride", "Servos"] { tab.click(button) }
  }

  for control in controls {
    zero = if typed.value("Hip servo zero").is_empty() { "90" } else { "" }
    top = entered.bounding_box(css(".editor")).y
    enter(entered, "Hip servo zero", zero)
    expect entered.bounding_box(css(".editor")).y != top

    // The number itself stops a walk or a play.
    if control is not "Stop" | "Pause" { press(entered, pointer, control) }
    typed.type("Hip servo zero", zero)
    press(typed, pointer, control)
    wait(100ms)
    expect typed.screen() == entered.screen()
    for field in ["Down", "Damping λ"] {
      expect typed.is_focused(field) == entered.is_focused(field)
    }
  }
}
