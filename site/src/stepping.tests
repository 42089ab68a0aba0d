// Rewinding, stepping and playing, and the chart.
import test_tabs { BrowserTab, css, open_tab, wait }
import ./helpers/reading { attribute, number, pairs, places, rounded_places, text }

with test_tabs

test "the attempts can be rewound, stepped and scrubbed" {
  tab = open_tab("/")
  expect text(tab, ".count") == "Step 13 of 13" and tab.is_disabled("Step")
  ended = rounded_places(tab, ".dls .bones")

  tab.click("Rewind")
  start = [(0, 0), (-16, 89), (-94, 134), (-116, 173)]
  expect rounded_places(tab, ".ccd .bones") == start and rounded_places(tab, ".dls .bones") == start
  expect tab.is_disabled("Step back")

  promised = rounded_places(tab, ".dls .next-pose")
  tab.click("Step")
  expect rounded_places(tab, ".dls .bones") == promised and promised != start
  expect rounded_places(tab, ".dls .trail") == [start[3], promised[3]]
  expect rounded_places(tab, ".dls .error") == [promised[3], (130, 170)]
  expect rounded_places(tab, ".dls .start") == start
  tab.click("Step back")
  expect rounded_places(tab, ".dls .bones") == start

  // Damped least squares has finished by now, and waits for the other.
  tab.type("Step shown", "11")
  expect rounded_places(tab, ".dls .bones") == ended
  expect tab.count(css(".dls .next-pose")) == 0 and tab.count(css(".ccd .next-pose")) == 1
}

test "a turn that meets a limit is drawn as the part that's made and the part that's refused" {
  tab = open_tab("/")
  tab.click("Rewind")

  // The ankle is at (-93.6, 133.6). Its 45 mm segment swings from -30° to the limit at 15°, and the
  // target is at 80.8°. Each arc has a point at its middle too.
  expect rounded_places(tab, ".ccd .made .swing", name: "d")
    == [(-116, 173), (-99, 178), (-82, 177)]
  expect rounded_places(tab, ".ccd .blocked .swing", name: "d")
    == [(-82, 177), (-60, 164), (-49, 141)]
  expect rounded_places(tab, ".ccd .sight") == [(-116, 173), (-94, 134), (130, 170)]
  expect tab.count(css(".dls .made")) == 3
}

test "Play starts over from the end, can be paused, and stops by itself" {
  tab = open_tab("/")
  tab.click("Play")
  wait(1200ms)
  tab.click("Pause")
  wait(5s)
  expect text(tab, ".count") == "Step 1 of 13"
  expect rounded_places(tab, ".ccd .bones")[3] == (-82, 177)

  tab.click("Play")
  wait(7s)
  expect text(tab, ".count") == "Step 13 of 13" and tab.is_visible("Play")
}

fn drawn_lengths(tab: BrowserTab, selector: Str) -> List<Text> {
  points = places(tab, selector)
  List.filled_by(points.size - 1, joint => (points[joint + 1] - points[joint]).length().to_fixed(1))
}

test "the segments keep their lengths between steps too" {
  tab = open_tab("/")
  tab.click("Play")
  var feet = Set<(Int, Int)>()
  for _ in 0..8 {
    wait(100ms)
    feet.add(rounded_places(tab, ".dls .bones")[3])
    expect drawn_lengths(tab, ".ccd .bones") == ["90.0", "90.0", "45.0"]
    expect drawn_lengths(tab, ".dls .bones") == ["90.0", "90.0", "45.0"]
  }

  expect feet.size == 8
}

test "choosing another example while playing stops at its start" {
  tab = open_tab("/")
  tab.click("Play")
  wait(3s)
  tab.click("Straight knee")
  wait(3s)
  expect text(tab, ".count") == "Step 0 of 3" and tab.count(css(".leeway")) == 0
  tab.click("Skip to the end")
  expect tab.count(css(".leeway")) == 2
}

// The first example's chart runs from 1000 mm at the top, down through five powers of ten.
fn charted_mm(y: F64) -> F64 { F64(10).pow(3.0 - y / 20.0) }

test "the chart plots each method's error at each step, above the tolerance until the last" {
  tab = open_tab("/")
  expect text(tab, ".tick") == "0.01 | 0.1 | 1 | 10 | 100 | 1000"
  expect charted_mm(number(attribute(tab, ".band", "y"))).is_near(2.0, 0.01)

  tab.type("Step shown", "4")
  for (method, steps) in [(".ccd", 13), (".dls", 9)] {
    line = pairs(attribute(tab, ".line{method} polyline", "points"))
    expect line.size == steps + 1 and line[steps].x.is_near(100.0 * F64(steps) / 13.0, 0.01)
    expect charted_mm(line[0].y).is_near(246.1, 0.2)
    expect line.find_where(point => charted_mm(point.y) <= 2.0) == steps

    expect pairs(attribute(tab, ".line{method} .now", "d")) == [line[4]]
    expect charted_mm(line[4].y)
      .is_near(number(text(tab, "{method} .miss").replace(" mm", "")), 0.2)
  }
}
