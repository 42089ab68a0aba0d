// Which foothold or square a press in a side view takes. One that follows a typed number is in
// typing.tests.
import random
import test_tabs { BrowserTab, css }
import ./drawing/camera { Camera }
import ./drawing/tags
import ./helpers/fields {
  enter, foothold_fields, is_target_near, moved_footholds, select, selected, sliders,
}
import ./helpers/opening { open_example, open_for, open_stride, open_stride_for, open_with }
import ./helpers/pointers { Pointer, middle, number_of, pixel, point_at_place, press, stage }
import ./helpers/reading { number, text }
import ./helpers/stride_table { table_places }
import ./rules/examples { Example }
import ./rules/methods { Method }
import ./rules/point { Point }
import ./rules/setup { Setup }
import ./rules/stride { Stride }

with test_tabs

fn press_and_slip(tab: BrowserTab, x: F64, y: F64) {
  point_at_place(tab, x, y)
  tab.pointer_down()
  point_at_place(tab, x + 2.0, y - 2.0)
  tab.pointer_up()
}

test "a click on a foothold or its number selects it and edits nothing, even under a square" {
  tab = open_stride()
  press_and_slip(tab, -60.0, 190.0)
  expect selected(tab) == 3

  // The third foothold's starting pose has its foot on the second.
  press_and_slip(tab, 0.0, 190.0)
  expect selected(tab) == 2
  tab.click(css(".dls .tag", text: "4"))
  expect selected(tab) == 4 and text(tab, ".tag.selected") == "4 | 4"
  expect text(tab, ".examples [aria-pressed=true]") == "A stride"
}

test "a tap on a foothold's number selects it" {
  tab = open_for(:finger, 390, 800)
  tab.click("A stride")
  tab.tap(css(".ccd .tag", text: "3"))
  expect selected(tab) == 3 and text(tab, ".examples [aria-pressed=true]") == "A stride"
}

test "dragging a foothold that isn't selected selects it, and moves only that one" {
  tab = open_stride()
  point_at_place(tab, -60.0, 190.0)
  tab.pointer_down()
  point_at_place(tab, -80.0, 150.0)
  tab.pointer_up()
  expect selected(tab) == 3 and is_target_near(tab, -80.0, 150.0)
  places = foothold_fields(tab)
  expect places[..2] == ["60.0 190.0", "0.0 190.0"] and places[3] == "0.0 160.0"
}

test "a number that hides a square takes a click and a drag" {
  pointer = each(Pointer.all)
  tab = open_stride_for(pointer)
  for at, (forward, down) in [("50", "160"), ("0", "160"), ("-50", "160"), ("0", "140")] {
    select(tab, at + 1)
    enter(tab, "Forward", forward)
    enter(tab, "Down", down)
  }

  before = foothold_fields(tab)
  select(tab, 3)
  press(tab, pointer, number_of(4))
  expect selected(tab) == 4

  select(tab, 3)
  press(tab, pointer, number_of(4), rightward: -20.0)
  expect moved_footholds(tab, before) == [4]
    and tab.texts(css(".stride .origin"))[2] == "Follows on"
}

// A stride of crowded footholds, in which a number lies over a square of the selected one's pose.
type Crowd { given: Setup, selected: Size, method: Method, covering: Int }

fn random_crowd(seed: Int) -> Crowd {
  var source = random.new(seed)
  loop {
    var given = Example.stride.setup()
    for foothold in 0..4 {
      place = Point { x: F64(source.below(160) - 80), y: F64(source.below(90) + 120) }
      given = given.with_target_at(foothold, place)
    }

    (chosen, method) = (source.below(4), Method.all[source.below(2)])
    spots = given.targets().map(aim => aim.point())
    framing = Camera(given.segments, spots)
    squares = Stride(given, method).attempts[chosen].start
      .points()[1..]
      .map(place => framing.to_picture(place))
    numbers = tags.place(spots.map(place => framing.to_picture(place)))
    if numbers.find_where(tag => squares.any(square => (square - tag).length() < 8.0))
        is some(covering) {
      return Crowd { given, selected: chosen, method, covering }
    }
  }
}

test "all of a number is its foothold's, whatever lies under it" {
  set_time_limit(120s)
  (seed, pointer) = (each(0..4), each(Pointer.all))
  crowd = random_crowd(seed)
  tab = open_with(crowd.given)
  (before, origins) = (table_places(tab), tab.texts(css(".stride .origin")))
  tag = css(".{crowd.method.name} .tag", text: "{crowd.covering + 1}")
  for bearing in [0.0, 120.0, 240.0] {
    select(tab, crowd.selected + 1)
    press(tab, pointer, tag, at: middle(tab, tag) + Point.polar(7.0, bearing))
    expect selected(tab) == crowd.covering + 1 and table_places(tab) == before
  }

  select(tab, crowd.selected + 1)
  press(tab, pointer, tag, rightward: -20.0)
  for at, place in table_places(tab) { expect (place != before[at]) == (at == crowd.covering) }
  expect tab.texts(css(".stride .origin")) == origins
}

test "a finger on bare paper takes nothing, since it may be scrolling" {
  tab = open_for(:finger, 390, 800)
  press(tab, :finger, stage, at: pixel(tab, 60.0, 60.0))
  expect foothold_fields(tab) == ["130.0 170.0"] and tab.is_disabled("Undo")
}

test "with one foothold, the target's handle is on top, even where a square is nearer" {
  tab = open_example("Straight knee")
  enter(tab, "Down", "215")

  // The straight leg's last square is 225 mm down.
  press(tab, :mouse, stage, at: pixel(tab, 0.0, 225.0), rightward: 40.0)
  expect number(tab.value("Forward")) > 20.0 and sliders(tab) == [0, 0, 0]
}
