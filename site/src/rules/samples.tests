// Legs for the tests of the rules.
import ./leg { Leg, Segment }

pub const thigh = Segment { length: 100.0, low: -90, high: 90 }
pub const shin = Segment { length: 80.0, low: -150, high: 0 }

pub fn simple_leg(hip: Int, knee: Int) -> Leg { Leg.from_degrees([thigh, shin], [hip, knee]) }

pub data AnyJoint {
  length: leg.Length,
  one_limit: leg.Degrees,
  other_limit: leg.Degrees,
  angle: leg.Degrees,
}

// Generated values, any of which make a leg.
pub data AnyLeg { hip: AnyJoint, knee: AnyJoint, ankle: AnyJoint?, toe: AnyJoint? }

pub fn AnyLeg.build(self) -> Leg {
  joints = [some(@hip), some(@knee), @ankle, @toe].filter_map(joint => joint)
  segments = joints.map(joint => Segment {
    length: joint.length,
    low: min(joint.one_limit, joint.other_limit),
    high: max(joint.one_limit, joint.other_limit),
  })

  Leg.from_degrees(segments, joints.map(joint => Int(joint.angle)))
}
