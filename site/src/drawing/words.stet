// How the page writes names and numbers.
import ../rules/leg { Mm, Segment }
import ../rules/range_entry { RangeEntry, Refusal }
import ../rules/target { Target }

const joint_titles: List<Text> = ["Hip", "Knee", "Ankle", "Toe"]

pub fn joint_title(joint: Int) -> Text { joint_titles[joint] }
pub fn joint_name(joint: Int) -> Text { joint_titles[joint].lower_ascii() }

// Rounds up, so that a miss of 2.04 mm doesn't seem to be within a tolerance of 2.0. The tiny
// allowance is for the noise in a float that should be a round number.
pub fn distance(mm: F64) -> Text {
  tenths = (mm * 10.0 - 1e-9).ceil().abs()
  "{(tenths / 10.0).to_fixed(1)} mm"
}

// A small turn gets more decimals, so that it doesn't read as no turn at all.
pub fn turn(ticks: Int) -> Text {
  sign = if ticks > 0 { "+" } else { "" }
  "{sign}{leg.to_degrees(ticks).to_fixed(if ticks.abs() < 100 { 3 } else { 1 })}°"
}

// A pose's own angles, hip first, as in "54, -40, 37".
pub fn angles(degrees: [Int]) -> Text { degrees.map(angle => "{angle}").join(", ") }

// Forward and then down, as in "(60, 190.5)".
pub fn place(aim: Target) -> Text { "({briefly(aim.forward)}, {briefly(aim.down)})" }

fn briefly(mm: Mm) -> Text { "{mm}".replace(".0", "") }

// Enough to tell one leg from another.
pub fn dimensions(segments: [Segment]) -> Text {
  segments
    .map(segment => "{segment.length} mm ({segment.low}° to {segment.high}°{mounting(segment)})")
    .join(", ")
}

fn mounting(segment: Segment) -> Text {
  zero = if segment.servo_zero is some(number) { ", zero {number}" } else { "" }
  if segment.is_reversed { "{zero}, reversed" } else { zero }
}

// It carries on from the name of the entry's field, to make a sentence.
pub fn refusal(joint: Int, entry: RangeEntry, why: Refusal) -> Text {
  match why {
    :above_maximum(high) =>
      "can’t be above the {joint_name(joint)}’s maximum of {high}°. Change that one first."
    :below_minimum(low) =>
      "can’t be below the {joint_name(joint)}’s minimum of {low}°. Change that one first."
    :outside_travel(travel) => "can’t be {entered(entry)}. The servo would only turn from {travel.lowest}° to {travel.highest}°, and none of that would be within the limits."
  }
}

fn entered(entry: RangeEntry) -> Text {
  match entry {
    :minimum(angle) | :maximum(angle) => "{angle}°"
    :servo_zero(zero) => "{zero else panic("a blank zero is never refused")}"
    :reversed(is_ticked) => if is_ticked { "ticked" } else { "cleared" }
  }
}

pub fn listed(items: [Text]) -> Text {
  if items.size <= 1 { return items.join("") }
  "{items[..items.size - 1].join(", ")} and {items[items.size - 1]}"
}

pub fn footholds(chosen: [Int]) -> Text {
  numbers = listed(chosen.map(foothold => "{foothold + 1}"))
  if chosen.size == 1 { "foothold {numbers}" } else { "footholds {numbers}" }
}

expect [0.0, 2.0, 2.04].map(distance) == ["0.0 mm", "2.0 mm", "2.1 mm"]
expect [45_000, -1260, 20].map(turn) == ["+45.0°", "-1.3°", "+0.020°"]
expect listed(["hip"]) == "hip" and listed(["hip", "knee", "toe"]) == "hip, knee and toe"
expect place(Target { forward: -0.5, down: 100.0, tolerance: 2.0 }) == "(-0.5, 100)"
