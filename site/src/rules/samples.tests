// Legs and setups for the tests.
import random
import ./leg { Leg, Mm, Segment }
import ./setup { Foothold, Setup }
import ./target { Target }

pub const thigh = Segment { length: 100.0, low: -90, high: 90 }
pub const shin = Segment { length: 80.0, low: -150, high: 0 }

pub fn simple_leg(hip: Int, knee: Int) -> Leg { Leg.from_degrees([thigh, shin], [hip, knee]) }

pub data AnyJoint {
  length: leg.Length,
  one_limit: leg.Degrees,
  other_limit: leg.Degrees,
  angle: leg.Degrees,
}

// Generated values, any of which make a leg.
pub data AnyLeg { hip: AnyJoint, knee: AnyJoint, ankle: AnyJoint?, toe: AnyJoint? }

pub fn AnyLeg.build(self) -> Leg {
  joints = [some(@hip), some(@knee), @ankle, @toe].filter_map(joint => joint)
  segments = joints.map(joint => Segment {
    length: joint.length,
    low: min(joint.one_limit, joint.other_limit),
    high: max(joint.one_limit, joint.other_limit),
  })

  Leg.from_degrees(segments, joints.map(joint => Int(joint.angle)))
}

// A quarter of these are the least or the most.
fn draw(edit source: random.Rng, least: Int, most: Int) -> Int {
  match source.below(8) {
    0 => least
    1 => most
    else => least + source.below(most - least + 1)
  }
}

fn random_pose(edit source: random.Rng, segments: [Segment]) -> Leg {
  Leg.from_degrees(
    segments,
    segments.map(segment => draw(edit source, segment.lowest(), segment.highest())),
  )
}

// A setup whose target some whole-degree pose lands on. Page tests take a few of these, since
// they're too slow for the hundreds of runs that a test with parameters gets.
pub fn random_setup(seed: Int) -> Setup {
  var source = random.new(seed), segments = List<Segment>()
  for _ in 0..2 + seed % 3 {
    (one, other) = (draw(edit source, -180, 180), draw(edit source, -180, 180))
    length = Mm.units(draw(edit source, 50, 10_000))
    segments.push(Segment { length, low: min(one, other), high: max(one, other) })
  }

  foot = random_pose(edit source, segments).foot()
  tolerance = Mm.units(draw(edit source, 1, 100))
  Setup(
    random_pose(edit source, segments),
    Target { forward: leg.to_mm(foot.x), down: leg.to_mm(foot.y), tolerance },
    draw(edit source, 1, 1000),
  )
}

// The same, with one to eleven more footholds. Some are beyond the leg's reach, and some have their
// own starting pose.
pub fn random_stride(seed: Int) -> Setup {
  first = random_setup(seed)
  var source = random.new(seed + 1000), footholds = first.footholds
  for _ in 0..draw(edit source, 1, 11) {
    stretch = if source.below(4) == 0 { 1.2 } else { 1.0 }
    place = random_pose(edit source, first.segments).foot() * stretch
    pose = random_pose(edit source, first.segments)
    footholds.push(Foothold {
      forward: leg.to_mm(place.x),
      down: leg.to_mm(place.y),
      own_start: if source.below(4) == 0 { pose } else { none },
    })
  }

  Setup { ..first, footholds }
}

// The angles within a joint's limits whose servo numbers are from 0 to 180, found one by one.
pub fn usable_angles(low: Int, high: Int, zero: leg.ServoNumber?, is_reversed: Bool) -> List<Int> {
  var angles = List<Int>()
  for angle in low..=high {
    signed = if is_reversed { -angle } else { angle }
    if zero is some(number) and not (0 <= signed + number <= 180) { continue }
    angles.push(angle)
  }

  angles
}

// Gives each joint random servo settings, apart from those that are refused.
pub fn with_random_servos(given: Setup, seed: Int) -> Setup {
  var source = random.new(seed + 2000), mounted = given
  for joint in 0..given.joint_count() {
    mounted = mounted.with_entry(joint, :reversed(source.below(2) == 0)) catch _ { mounted }
    mounted = mounted.with_entry(joint, :servo_zero(draw(edit source, 0, 180))) catch _ { mounted }
  }

  mounted
}

// Types the ranges of `mounted` as the limits of a setup that has no servo settings.
pub fn with_ranges_typed(given: Setup, mounted: Setup) -> Setup {
  var typed = given
  for joint, segment in mounted.segments {
    angles = usable_angles(segment.low, segment.high, segment.servo_zero, segment.is_reversed)
    typed = typed.with_entry(joint, :minimum(angles[0]))
    typed = typed.with_entry(joint, :maximum(angles[angles.size - 1]))
  }

  typed
}
