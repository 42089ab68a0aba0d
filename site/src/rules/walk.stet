// A leg going round a stride's rows, with every joint turning evenly from each to the next.
import ./landing
import ./leg { Fraction, Leg }
import ./stride { Stride }

// A moment of a walk: how many paces it has finished, and how much of the next.
pub data Pace { count: Size = 0, fraction: Fraction = 0.0 }

// The footholds that a pace goes from and to. The last leads back to the first.
pub fn Pace.ends(self, plan: Stride) -> (Size, Size) {
  claim result.0 == @count % plan.attempts.size
  claim result.1 == if result.0 == plan.attempts.size - 1 { 0 } else { result.0 + 1 }

  from = @count % plan.attempts.size
  (from, (from + 1) % plan.attempts.size)
}

pub fn pose_at(plan: Stride, pace: Pace) -> Leg {
  spec from_row = plan.row(pace.ends(plan).0)
  spec to_row = plan.row(pace.ends(plan).1)
  claim every run in plan.attempts { result.segments == run.start.segments }
  claim if pace.fraction == 0.0 { stride.is_exactly(result, from_row) }
  claim if pace.fraction == 1.0 { stride.is_exactly(result, to_row) }

  // So no joint goes round the back.
  claim every joint, ticks in result.ticks {
    min(from_row[joint], to_row[joint]) * 1000
      <= ticks
      <= max(from_row[joint], to_row[joint]) * 1000
  }

  (from, to) = pace.ends(plan)
  landing.rounded(plan.attempts[from].end)
    .toward(landing.rounded(plan.attempts[to].end), pace.fraction)
}

// Poses from once round, in order. No joint turns more than a degree from one to the next.
pub fn poses(plan: Stride) -> List<Leg> {
  var found: List<Leg> = [pose_at(plan, Pace {})]
  for count in 0..plan.attempts.size {
    parts = plan.turn_to(Pace { count }.ends(plan).1).degrees
    for part in 1..=parts {
      found.push(pose_at(plan, Pace { count, fraction: F64(part) / F64(parts) }))
    }
  }

  found
}
