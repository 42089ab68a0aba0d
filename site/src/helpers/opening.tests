// Opens the page, or brings it to a setup that several files' tests begin from.
import json
import test_tabs { BrowserTab, open_blank_tab, open_tab }
import ../rules/setup { Setup }
import ./fields { enter, enter_zeros, select, unfold_servos }
import ./pointers { Pointer }
import ./reading { headlines }

pub fn open_example(title: Str) -> BrowserTab {
  tab = open_tab("/")
  tab.click(title)
  tab
}

pub fn open_stride() -> BrowserTab { open_example("A stride") }

pub fn open_unfolded(example: Str = "An easy step") -> BrowserTab {
  tab = open_example(example)
  unfold_servos(tab)
  tab
}

// Gives an example zeros of 90, 160 and 90, and reverses its ankle.
pub fn open_mounted(example: Str = "An easy step") -> BrowserTab {
  tab = open_example(example)
  enter_zeros(tab, [90, 160, 90])
  tab.click("Ankle reversed")
  tab
}

pub fn open_with(given: Setup) -> BrowserTab {
  tab = open_blank_tab()
  tab.store(:local, "setup", json.encode(given))
  tab.visit("/")
  tab
}

pub fn open_for(pointer: Pointer, width: Int, height: Int, browser: Str = "tab") -> BrowserTab {
  tab = open_blank_tab(browser: browser)
  if pointer == :finger { tab.add_touch_screen() }
  tab.resize(width, height)
  tab.visit("/")
  tab
}

// A laptop's window for a mouse, and a tablet's for a finger.
pub fn open_stride_for(pointer: Pointer) -> BrowserTab {
  tab = open_for(pointer, 1366, if pointer == :mouse { 768 } else { 1024 })
  tab.click("A stride")
  tab
}

pub const both_straight: List<Text> = ["Stalled by a straight knee", "Stalled by a straight knee"]

// Two footholds below a straight leg, of which the second is given a bent knee to start from.
pub fn bend_second_knee(tab: BrowserTab) {
  tab.click("Straight knee")
  enter(tab, "Down", "225")
  expect headlines(tab) == ["Landed in 0 steps", "Landed in 0 steps"]
  tab.click("Add a foothold")
  enter(tab, "Down", "200")
  expect headlines(tab) == both_straight and tab.is_disabled("Follow on")
  tab.type("Knee starts at", "-40")
}

// Two footholds above the hip, on either side of where its range ends.
pub fn enter_overhead_stride(tab: BrowserTab) {
  for button in ["Straight knee", "Remove the ankle"] { tab.click(button) }
  enter(tab, "Hip minimum", "-180")
  enter(tab, "Hip maximum", "180")
  tab.type("Hip starts at", "170")
  enter(tab, "Forward", "31.3")
  enter(tab, "Down", "-177.3")
  tab.click("Add a foothold")
  enter(tab, "Forward", "-31.3")
  tab.type("Hip starts at", "-170")
}

// "A stride" with zeros of 90, whose last foothold is selected and starts from the search's pose.
pub fn open_stride_with_offered_start() -> BrowserTab {
  tab = open_stride()
  enter_zeros(tab, [90, 90, 90])
  select(tab, 4)
  tab.click("Start from this pose")
  tab
}
