// Walking a stride.
import test_tabs { BrowserTab, css, open_tab, wait }
import ./helpers/auditing { audit_legs, drawn_joints }
import ./helpers/copies { copy_stride }
import ./helpers/fields { enter, select }
import ./helpers/opening { enter_overhead_stride, open_for, open_stride, open_with }
import ./helpers/pointers { press }
import ./helpers/reading { attribute, gauges, number, pairs, panels, places, text }
import ./rules/point { Point }
import ./rules/samples { random_stride }

with test_tabs

// A frame is then a twenty-fourth of a pace.
fn start_walk(tab: BrowserTab) {
  tab.set_frame_rate(20)
  tab.click("Walk")
}

fn foot(tab: BrowserTab, panel: Str) -> Point {
  places(tab, "{panel} .bones").last() else panic("no leg is drawn")
}

fn passes_near(tab: BrowserTab, panel: Str, place: Point) -> Bool {
  places(tab, "{panel} .path").any(traced => (traced - place).length() < 3.0)
}

test "halfway between two rows, each joint is halfway, and the trace shows the foot's dip" {
  tab = open_stride()
  start_walk(tab)
  wait(600ms)
  expect text(tab, ".ccd .remark h3") == "Walking from foothold 1 to 2"
  expect text(tab, ".readout .down") == "219 mm | 191 mm"
  for (panel, down, angles) in [
    (".ccd", 219.0, [19.0, -20.5, 13.5]),
    (".dls", 191.0, [40.5, -68.0, 44.5]),
  ] {
    expect foot(tab, panel).y.is_near(down, 0.5) and passes_near(tab, panel, foot(tab, panel))
    for joint, angle in angles { expect gauges(tab, panel)[joint].is_near(angle, 0.5) }
  }

  // The way back from the last foothold is traced too, before the legs get to it.
  traced = places(tab, ".dls .path")
  expect traced.first() == traced.last() and traced.all(place => place.y < 195.0)
}

test "a walk goes on from the last foothold to the first, and isn't a step to undo" {
  tab = open_stride()
  select(tab, 3)
  shown = text(tab, "main")
  start_walk(tab)
  wait(600ms)
  for (from, to) in [(1, 2), (2, 3), (3, 4), (4, 1), (1, 2)] {
    expect tab.texts(css(".remark h3")).all(said => said == "Walking from foothold {from} to {to}")
    wait(1200ms)
  }

  tab.click("Stop")
  expect text(tab, "main") == shown
  tab.click("Undo")
  expect text(tab, ".examples [aria-pressed=true]") == "An easy step" and tab.is_disabled("Undo")
  expect tab.is_disabled("Walk")
}

test "no single pose is called landed or offered for copying during a walk" {
  tab = open_stride()
  offers = ["Landed", "lands", "Start from this pose"]
  expect offers.all(offer => text(tab, "main").contains(offer))
  expect tab.count(css(".panel button:enabled, .reach button")) == 4
  start_walk(tab)
  expect not offers.any(offer => text(tab, "main").contains(offer))
  expect tab.count(css(".panel button:enabled, .reach button")) == 0

  expect copy_stride(tab, "dls") == "46, -63, 45\n35, -73, 44\n13, -64, 38\n50, -100, 50"
    and tab.is_visible("Stop")
}

type Interruption =
  | entry
  | slider
  | add
  | list
  | row
  | example
  | undo
  | other_tab
  | play
  | rewind
  | key

test "an edit, a selection or playback ends a walk, and the close-up doesn't" {
  set_time_limit(120s)
  tab = open_stride()
  start_walk(tab)
  tab.click("Close-up")
  expect tab.is_visible("Stop") and tab.count(css(".path")) == 2
  match each(Interruption.all) {
    :entry => enter(tab, "Damping λ", "31")
    :slider => tab.type("Hip starts at", "0")
    :add => tab.click("Add a foothold")
    :list => select(tab, 2)
    :row => tab.click("1 (60, 190)")
    :example => tab.click("Twitching")
    :undo => tab.click("Undo")
    :other_tab => open_tab("/").click("Twitching")
    :play => tab.click("Play")
    :rewind => tab.click("Rewind")
    :key => tab.press("j")
  }

  wait(200ms)
  expect tab.is_visible("Walk")
    and tab.count(css(".path")) == 0
    and tab.count(css(".panel .copy")) == 2
}

test "a walk pauses playback, and a drag ends the walk" {
  tab = open_stride()
  tab.click("Play")
  start_walk(tab)
  expect tab.is_visible("Play")
  press(tab, :mouse, css(".ccd .aim"), rightward: 24.0)
  expect tab.is_visible("Walk") and number(tab.value("Forward")) > 70.0
}

test "a leg swings through straight down between two footholds overhead, even in close-up" {
  tab = open_tab("/")
  enter_overhead_stride(tab)
  tab.click("Close-up")
  start_walk(tab)
  wait(600ms)
  for panel in panels {
    expect gauges(tab, panel) == [0.0, 0.0] and passes_near(tab, panel, Point { y: 180.0 })
    expect not passes_near(tab, panel, Point { y: -180.0 })
    drawn = pairs(attribute(tab, "{panel} .path", "points"))
    expect drawn.all(point => 0.0 < point.x < 560.0 and 0.0 < point.y < 410.0)
  }
}

test "a random stride's walk keeps its lengths and limits, and the gauges follow the legs" {
  set_time_limit(120s)
  given = random_stride(each(0..6))
  tab = open_with(given)
  start_walk(tab)
  for _ in 0..6 {
    wait(850ms)
    for panel in panels {
      audit_legs(tab, panel, given.segments)
      shown = gauges(tab, panel)
      for joint, drawn in drawn_joints(tab, "{panel} .bones") {
        expect drawn.is_within(shown[joint] - 0.5, shown[joint] + 0.5)
      }
    }
  }
}

test "Enter stops a walk that a finger started, and starts it again" {
  tab = open_for(:finger, 390, 800)
  for button in ["A stride", "Walk"] { tab.tap(button) }
  tab.press_in("Stop", "enter")
  expect tab.is_focused("Walk") and tab.count(css(".path")) == 0
  tab.press("enter")
  expect tab.is_visible("Stop") and tab.count(css(".path")) == 2

  // The last press was on "Stop", which doesn't hold a key back.
  tab.tap("Stop")
  tab.press_in("Walk", "enter")
  expect tab.is_visible("Stop")
}
