// Which foothold or square a press in a side view takes.
import random
import test_tabs { BrowserTab, css }
import ./drawing/camera { Camera }
import ./drawing/tags
import ./helpers/fields { enter, foothold_fields, moved_footholds, select, selected, sliders }
import ./helpers/opening { open_for, open_stride_for, open_with }
import ./helpers/pointers { Pointer, middle, number_of, pixel, press, ring_of }
import ./helpers/reading { units_per_mm }
import ./helpers/stride_table { table_places }
import ./rules/examples { Example }
import ./rules/methods { Method }
import ./rules/point { Point }
import ./rules/setup { Setup }
import ./rules/stride { Stride }

with test_tabs

test "a drag of the target after typing its place moves that foothold, from the place typed" {
  tab = open_stride_for(:mouse)
  select(tab, 2)
  tab.type("Forward", "30")
  press(tab, :mouse, css(".dls .aim"), rightward: -20.0)
  expect selected(tab) == 2
  expect foothold_fields(tab) == ["60.0 190.0", "5.7 190.0", "-60.0 190.0", "0.0 160.0"]
}

test "a drag of a ring after typing a length moves only its own foothold" {
  pointer = each(Pointer.all)
  tab = open_stride_for(pointer)
  before = foothold_fields(tab)
  tab.type("Hip segment length", "60")
  press(tab, pointer, ring_of(2), rightward: -20.0)
  expect tab.value("Hip segment length") == "60.0" and moved_footholds(tab, before) == [2]
}

test "a click on a number after typing selects that foothold for the next entry" {
  pointer = each(Pointer.all)
  tab = open_stride_for(pointer)
  select(tab, 2)
  tab.click("Add a foothold")
  tab.type("Forward", "-30")
  press(tab, pointer, number_of(3))
  enter(tab, "Down", "170")
  expect foothold_fields(tab)[1..3] == ["0.0 190.0", "-30.0 170.0"]
}

// Each of these moves the handles: by moving one, by a new scale, or by pushing down the side view.
const entries: List<(Text, Text)> = [
  ("Forward", "30.0"), ("Hip segment length", "60.0"), ("Hip servo zero", "90"),
]

// At this width, the side views are one above the other, and a servo number needs a line of its
// own.
fn open_narrow(pointer: Pointer) -> BrowserTab {
  tab = open_for(pointer, 460, 3000)
  tab.click("Servos")
  tab
}

// Selects the second foothold of the example's stride, and types a number without Enter.
fn begin_typing(tab: BrowserTab, field: Str, entry: Str) {
  tab.click("A stride")
  select(tab, 2)
  tab.type(field, entry)
}

test "after any number, a press takes the handle that was seen, and moves it as far as the pointer" {
  set_time_limit(120s)
  (pointer, (field, entry)) = (each(Pointer.all), each(entries))
  tab = open_narrow(pointer)
  begin_typing(tab, field, entry)
  tab.press("enter")
  (entered, start) = (table_places(tab), sliders(tab))
  mm_per_pixel = camera.width / tab.bounding_box(css(".dls .stage")).width / units_per_mm(tab)

  // A pixel is a slip, which leaves a click a click.
  for (handle, leftward, foothold) in [
    (css(".dls .aim"), 20.0, 2),
    (ring_of(3), 20.0, 3),
    (ring_of(4), 1.0, 4),
    (number_of(1), 20.0, 1),
    (number_of(3), 1.0, 3),
  ] {
    begin_typing(tab, field, entry)
    press(tab, pointer, handle, rightward: -leftward)
    expect selected(tab) == foothold and tab.count(css(".toast")) == 0
    var wanted = copy entered
    if leftward > 1.0 { wanted[foothold - 1].x -= leftward * mm_per_pixel }
    for at, place in table_places(tab) { expect (place - wanted[at]).length() < 0.2 }
    expect tab.count(css(".stride .origin", text: "Its own")) == 1
  }

  begin_typing(tab, field, entry)
  press(tab, pointer, css(".dls .bend-0"), rightward: -20.0)
  expect selected(tab) == 2 and table_places(tab) == entered and tab.is_enabled("Follow on")
  expect sliders(tab)[0] < start[0] and sliders(tab)[1..] == start[1..]
}

test "after any number, a click on no handle brings the target to the place that was seen" {
  set_time_limit(120s)
  (field, entry) = each(entries)
  tab = open_narrow(:mouse)
  begin_typing(tab, field, entry)
  seen = Point { x: 120.0, y: 100.0 }
  press(tab, :mouse, css(".dls .stage"), at: pixel(tab, seen.x, seen.y))
  expect (table_places(tab)[1] - seen).length() < 2.0
  expect field == "Forward" or tab.value(field) == entry
}

test "a number that hides a square takes a click and a drag" {
  pointer = each(Pointer.all)
  tab = open_stride_for(pointer)
  for at, (forward, down) in [("50", "160"), ("0", "160"), ("-50", "160"), ("0", "140")] {
    select(tab, at + 1)
    enter(tab, "Forward", forward)
    enter(tab, "Down", down)
  }

  before = foothold_fields(tab)
  select(tab, 3)
  press(tab, pointer, number_of(4))
  expect selected(tab) == 4

  select(tab, 3)
  press(tab, pointer, number_of(4), rightward: -20.0)
  expect moved_footholds(tab, before) == [4]
    and tab.texts(css(".stride .origin"))[2] == "Follows on"
}

// A stride of crowded footholds, in which a number lies over a square of the selected one's pose.
type Crowd { given: Setup, selected: Size, method: Method, covering: Int }

fn random_crowd(seed: Int) -> Crowd {
  var source = random.new(seed)
  loop {
    var given = Example.stride.setup()
    for foothold in 0..4 {
      place = Point { x: F64(source.below(160) - 80), y: F64(source.below(90) + 120) }
      given = given.with_target_at(foothold, place)
    }

    (chosen, method) = (source.below(4), Method.all[source.below(2)])
    spots = given.targets().map(aim => aim.point())
    framing = Camera(given.start.segments, spots)
    squares = Stride(given, method).attempts[chosen].start
      .points()[1..]
      .map(place => framing.to_picture(place))
    numbers = tags.place(spots.map(place => framing.to_picture(place)))
    if numbers.find_where(tag => squares.any(square => (square - tag).length() < 8.0))
        is some(covering) {
      return Crowd { given, selected: chosen, method, covering }
    }
  }
}

test "all of a number is its foothold's, whatever lies under it" {
  set_time_limit(120s)
  (seed, pointer) = (each(0..4), each(Pointer.all))
  crowd = random_crowd(seed)
  tab = open_with(crowd.given)
  (before, origins) = (table_places(tab), tab.texts(css(".stride .origin")))
  tag = css(".{crowd.method.name} .tag", text: "{crowd.covering + 1}")
  for bearing in [0.0, 120.0, 240.0] {
    select(tab, crowd.selected + 1)
    press(tab, pointer, tag, at: middle(tab, tag) + Point.polar(7.0, bearing))
    expect selected(tab) == crowd.covering + 1 and table_places(tab) == before
  }

  select(tab, crowd.selected + 1)
  press(tab, pointer, tag, rightward: -20.0)
  for at, place in table_places(tab) { expect (place != before[at]) == (at == crowd.covering) }
  expect tab.texts(css(".stride .origin")) == origins
}
