// Helpers that hold what a tab shows to the page's rules, at any moment. They use their own
// trigonometry, so that a mistake in the rules' isn't made here too.
import json
import test_tabs { BrowserTab, css, open_blank_tab }
import ./reading { attribute, number, pairs }
import ./rules/leg { Segment }
import ./rules/setup { Setup }

pub const panels: List<Text> = [".ccd", ".dls"]

// Coordinates are written to two places, so a line may be this many of the picture's units off.
const drawing_error = 0.015

pub fn open_with(given: Setup) -> BrowserTab {
  tab = open_blank_tab()
  tab.store(:local, "setup", json.encode(given))
  tab.visit("/")
  tab
}

// A joint as it's drawn. The picture only gives its angle to within `doubt` degrees.
pub data DrawnJoint { length: F64, angle: F64, doubt: F64 }

pub fn drawn_joints(tab: BrowserTab, selector: Str) -> List<DrawnJoint> {
  points = pairs(attribute(tab, selector, "points"))
  var joints = List<DrawnJoint>(), bearing_above = 0.0, doubt_above = 0.0
  for end in 1..points.size {
    line = points[end] - points[end - 1]
    (length, bearing) = (line.x.hypot(line.y), line.x.atan2(line.y).to_degrees())
    doubt = (drawing_error / length).to_degrees()
    joints.push(DrawnJoint { length, angle: bearing - bearing_above, doubt: doubt + doubt_above })
    (bearing_above, doubt_above) = (bearing, doubt)
  }

  joints
}

// A picture can't tell an angle from one that's a whole turn more.
pub fn DrawnJoint.is_within(self, low: F64, high: F64) -> Bool {
  (@angle - low + @doubt).floor_mod(360.0) <= high - low + 2.0 * @doubt
}

pub fn gauges(tab: BrowserTab, panel: Str) -> List<F64> {
  tab.texts(css("{panel} .gauge b")).map(shown => number(shown.replace("°", "")))
}

// A selector for each leg in a side view, including the pale ones.
fn drawn_legs(tab: BrowserTab, panel: Str) -> List<Text> {
  var found: List<Text> = ["{panel} .bones"]
  for place in 1..=tab.count(css("{panel} .stage > svg > polyline")) {
    selector = "{panel} .stage > svg > polyline:nth-of-type({place})"
    if attribute(tab, selector, "class") is "start" | "next-pose" | "solution" {
      found.push(selector)
    }
  }

  found
}

// Every leg that's drawn has these lengths, and is within these limits.
pub fn audit_legs(tab: BrowserTab, panel: Str, segments: [Segment]) {
  (scale, legs) = (reading.units_per_mm(tab), drawn_legs(tab, panel))
  expect legs.size >= 2
  for selector in legs {
    joints = drawn_joints(tab, selector)
    expect joints.size == segments.size
    for joint, segment in segments {
      expect joints[joint].length.is_near(number("{segment.length}") * scale, drawing_error)
      expect joints[joint].is_within(F64(segment.low), F64(segment.high))
    }
  }
}
