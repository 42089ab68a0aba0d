// Helpers that hold what a tab shows to the page's rules, at any moment. They use their own
// trigonometry, so that a mistake in the rules' isn't made here too.
import test_tabs { BrowserTab, css }
import ../rules/leg { Segment }
import ../rules/samples
import ../rules/target { Target }
import ./copies { clipboard, numbers_in }
import ./reading { attribute, gauges, number, pairs, panels, text, units_per_mm }

const caveat = "This doesn’t show that the target is out of reach."

// Coordinates are written to two places, so a line may be this many of the picture's units off.
const drawing_error = 0.015

fn millimeters(distance: leg.Mm) -> F64 { number("{distance}") }

// A joint as it's drawn. The picture only gives its angle to within `doubt` degrees.
pub data DrawnJoint { length: F64, angle: F64, doubt: F64 }

pub fn drawn_joints(tab: BrowserTab, selector: Str) -> List<DrawnJoint> {
  points = pairs(attribute(tab, selector, "points"))
  var joints = List<DrawnJoint>(), bearing_above = 0.0, doubt_above = 0.0
  for end in 1..points.size {
    line = points[end] - points[end - 1]
    (length, bearing) = (line.x.hypot(line.y), line.x.atan2(line.y).to_degrees())
    doubt = (drawing_error / length).to_degrees()
    joints.push(DrawnJoint { length, angle: bearing - bearing_above, doubt: doubt + doubt_above })
    (bearing_above, doubt_above) = (bearing, doubt)
  }

  joints
}

// A picture can't tell an angle from one that's a whole turn more.
pub fn DrawnJoint.is_within(self, low: F64, high: F64) -> Bool {
  (@angle - low + @doubt).floor_mod(360.0) <= high - low + 2.0 * @doubt
}

// A selector for each leg in a side view, including the pale ones.
fn drawn_legs(tab: BrowserTab, panel: Str) -> List<Text> {
  var found: List<Text> = ["{panel} .bones"]
  for place in 1..=tab.count(css("{panel} .stage > svg > polyline")) {
    selector = "{panel} .stage > svg > polyline:nth-of-type({place})"
    if attribute(tab, selector, "class") is "start" | "next-pose" | "solution" {
      found.push(selector)
    }
  }

  found
}

fn usable_angles(segment: Segment) -> List<Int> {
  samples.usable_angles(segment.low, segment.high, segment.servo_zero, segment.is_reversed)
}

// Every leg that's drawn has these lengths, and is within these limits and its servos' travel.
pub fn audit_legs(tab: BrowserTab, panel: Str, segments: [Segment]) {
  (scale, legs) = (units_per_mm(tab), drawn_legs(tab, panel))
  expect legs.size >= 2
  for selector in legs {
    joints = drawn_joints(tab, selector)
    expect joints.size == segments.size
    for joint, segment in segments {
      expect joints[joint].length.is_near(millimeters(segment.length) * scale, drawing_error)
      angles = usable_angles(segment)
      expect joints[joint].is_within(F64(angles[0]), F64(angles[angles.size - 1]))
    }
  }
}

pub fn miss_of(segments: [Segment], angles: [Int], aim: Target) -> F64 {
  var forward = 0.0, down = 0.0, bearing = 0
  for joint, segment in segments {
    bearing += angles[joint]
    forward += millimeters(segment.length) * F64(bearing).to_radians().sin()
    down += millimeters(segment.length) * F64(bearing).to_radians().cos()
  }

  (forward - millimeters(aim.forward)).hypot(down - millimeters(aim.down))
}

// Where a robot's joints go when it's sent a line of servo numbers.
fn angles_from(segments: [Segment], line: Str) -> List<Int> {
  numbers = numbers_in(line)
  expect numbers.size == segments.size
  List.filled_by(numbers.size, joint => match segments[joint].servo_zero {
    none => numbers[joint]
    some(zero) if segments[joint].is_reversed => zero - numbers[joint]
    some(zero) => numbers[joint] - zero
  })
}

// The numbers in a line that are for joints with a zero.
fn zeroed_numbers(segments: [Segment], line: Str) -> List<Text> {
  var found = List<Text>()
  for joint, piece in line.split_text(", ") {
    if segments[joint].servo_zero is not none { found.push(piece) }
  }

  found
}

pub fn numbers_no_servo_takes(segments: [Segment], line: Str) -> List<Text> {
  zeroed_numbers(segments, line).filter(piece => number(piece) < 0.0 or number(piece) > 180.0)
}

type Copied { line: Text, angles: List<Int>, miss: F64, lands: Bool }

// Presses a section's Copy button. Its numbers have to turn each joint to a whole angle within its
// limits and its servo's travel, and its notice has to say truly whether they land. It uses the
// keyboard, since the pointer may be dragging.
fn audit_copy(tab: BrowserTab, section: Str, segments: [Segment], aim: Target) -> Copied {
  tab.set_clipboard("")
  tab.press_in(css("{section} .copy"), "enter")
  copied = clipboard(tab)
  angles = angles_from(segments, copied)
  for joint, segment in segments { expect usable_angles(segment).has(angles[joint]) }

  miss = miss_of(segments, angles, aim)
  lands = miss <= millimeters(aim.tolerance)
  newest_toast = tab.texts(css(".toast"))[0]
  verdict = if lands { "land" } else { "miss" }
  expect newest_toast.starts_with("Copied {copied}. These angles {verdict}")
  Copied { line: copied, angles, miss, lands }
}

// Whatever a panel says of its angles is true of the ones that it copies.
fn audit_verdict(tab: BrowserTab, panel: Str, segments: [Segment], aim: Target) {
  copied = audit_copy(tab, panel, segments, aim)
  expect gauges(tab, panel) == copied.angles.map(angle => F64(angle))
  expect tab.texts(css("{panel} .servo-number")) == zeroed_numbers(segments, copied.line)

  // The error is rounded up to a tenth of a millimeter, from a table that's good to 3 nanometers.
  printed = number(text(tab, "{panel} .miss").replace(" mm", ""))
  expect printed - 0.1 - 3e-6 < copied.miss < printed + 3e-6

  badge = text(tab, "{panel} .badge")
  expect (badge == "Landed") == copied.lands
  expect text(tab, "{panel} .remark h3").starts_with("Landed") == copied.lands
  expect text(tab, "{panel} .caveat") == (if badge is "Stalled" | "Stopped" { caveat } else { "" })
}

// A failure comes with something to try, unless the search has shown that nothing can help.
fn audit_advice(tab: BrowserTab, panel: Str) {
  has_failed = text(tab, "{panel} .badge") is "Stalled" | "Stopped"
  is_ruled_out = text(tab, ".reach h2") == "The target is out of reach"
  remark = text(tab, "{panel} .remark")
  expect ["Try", "starting pose", "damping"].any(word => remark.contains(word))
    == (has_failed and not is_ruled_out)
}

// Holds the whole page to its rules, for this leg and this target.
pub fn audit(tab: BrowserTab, segments: [Segment], aim: Target) {
  for panel in panels {
    audit_legs(tab, panel, segments)
    audit_verdict(tab, panel, segments, aim)
    audit_advice(tab, panel)
  }

  if text(tab, ".reach h2") == "The target is within reach" {
    copied = audit_copy(tab, ".reach", segments, aim)
    expect copied.lands
    expect text(tab, ".reach b") == copied.angles.map(angle => "{angle}").join(", ")
  }
}
