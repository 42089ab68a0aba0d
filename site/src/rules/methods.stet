// One step of each method. They only say how they'd like to turn the joints, and the leg applies
// the ranges, as in most hobby firmware. So nothing here can stretch a segment or pass a stop.
import ./leg { Leg, to_ticks }
import ./point { Point, shortest_turn }

pub table Method | title: Str                  | habit: Str {
  ccd            | "Cyclic coordinate descent" | "Turns one joint per step, from the foot up"
  dls            | "Damped least squares"      | "Turns all the joints together"
}

pub const least_damping = 1
pub const most_damping = 1000

// The λ of damped least squares, in millimeters.
pub type Damping = Int where least_damping <= it <= most_damping

// Damped least squares treats each arc as a straight line, which only holds for a modest turn.
const largest_dls_turn = 20.0

// A distance in millimeters that's too short to have a direction.
const negligible = 1e-6

// How many ticks the method would turn each joint at this step, whatever its range.
pub fn Method.propose(self, pose: Leg, goal: Point, damping: Damping, step: Int) -> List<Int> {
  claim result.size == pose.joint_count()
  claim if self == :ccd {
    every joint in 0..result.size { joint == ccd_joint(pose, step) or result[joint] == 0 }
  }

  match self {
    :ccd => ccd_turns(pose, goal, ccd_joint(pose, step))
    :dls => dls_turns(pose, goal, F64(damping))
  }
}

// How many steps it takes to give every joint a turn.
pub fn Method.steps_per_round(self, pose: Leg) -> Int {
  if self == :ccd { pose.joint_count() } else { 1 }
}

pub fn ccd_joint(pose: Leg, step: Int) -> Int {
  pose.joint_count() - 1 - step.floor_mod(pose.joint_count())
}

// Swings the foot round one joint until it's on the line from that joint to the goal.
fn ccd_turns(pose: Leg, goal: Point, joint: Int) -> List<Int> {
  points = pose.points()
  (to_foot, to_goal) = (points[pose.joint_count()] - points[joint], goal - points[joint])

  var turns = List.filled(pose.joint_count(), 0)
  if to_foot.length() > negligible and to_goal.length() > negligible {
    turns[joint] = to_ticks(shortest_turn(to_goal.bearing() - to_foot.bearing()))
  }

  turns
}

// The turns are Jᵀ (J Jᵀ + λ² I)⁻¹ e, all scaled down together if any is too large.
fn dls_turns(pose: Leg, goal: Point, damping: F64) -> List<Int> {
  points = pose.points()
  columns = jacobian(points)
  pull = solve_damped(columns, damping, goal - points[pose.joint_count()])
  turns = columns.map(column => column.dot(pull).to_degrees())
  largest = turns.map(turn => turn.abs()).max() else 0.0
  scale = largest_dls_turn / max(largest, largest_dls_turn)
  turns.map(turn => to_ticks(turn * scale))
}

// How far the foot moves for each radian that each joint turns.
fn jacobian(points: [Point]) -> List<Point> {
  foot = points[points.size - 1]
  List.filled_by(points.size - 1, joint => {
    arm = foot - points[joint]
    Point { x: arm.y, y: -arm.x }
  })
}

// Solves (J Jᵀ + λ² I) x = error. The damping keeps the determinant above zero.
fn solve_damped(columns: [Point], damping: F64, error: Point) -> Point {
  xx = columns.sum(column => column.x * column.x) + damping * damping
  yy = columns.sum(column => column.y * column.y) + damping * damping
  xy = columns.sum(column => column.x * column.y)
  Point { x: yy * error.x - xy * error.y, y: xx * error.y - xy * error.x } / (xx * yy - xy * xy)
}
