import json { Json }
import ./leg { Leg, Mm, to_float }
import ./point { Point }

pub const farthest: Mm = 5000.0
pub const tightest: Mm = 0.1
pub const loosest: Mm = 50.0

pub type Offset = Mm where -farthest <= it <= farthest
pub type Tolerance = Mm where tightest <= it <= loosest

// A foothold, measured from the hip, and how near to it the foot has to come.
pub data Target { forward: Offset, down: Offset, tolerance: Tolerance }
pub Target is Json

pub fn Target.point(self) -> Point { Point { x: to_float(@forward), y: to_float(@down) } }

// The error that a method sees, in millimeters, before its angles are rounded for the servos.
pub fn Target.error(self, pose: Leg) -> F64 { (@point() - pose.foot()).length() }

pub fn Target.moved_to(self, place: Point) -> Target {
  Target { ..self, forward: to_offset(place.x), down: to_offset(place.y) }
}

pub fn Target.tightened(self) -> Target {
  Target { ..self, tolerance: max(tightest, Mm.units(@tolerance.units / 4)) }
}

fn to_offset(distance: F64) -> Offset { max(-farthest, min(leg.to_mm(distance), farthest)) }
