// Notices that a method has stopped getting anywhere, and works out what's holding it. A cause is
// about the method and the pose that it's in. None of them says that the target can't be reached.
import ./leg { Leg, ticks_per_degree }
import ./target { Target }

pub type Cause =
  | rounding   // The foot is within tolerance until the angles are rounded.
  | twitching  // The leg keeps moving, but only goes round the same poses.
  | in_line    // The segments and the target lie along one line.
  | at_range_ends(joints: List<Int>)
  | faded  // None of those, but the moves have shrunk to almost nothing.

// A step of a method. `wanted` has the turns that it asked for, which a range may have cut short.
pub data Move { from: Leg, wanted: List<Int>, to: Leg }

// Poses that differ by no more than this many ticks at any joint count as the same.
const same_pose_ticks = 5
const longest_cycle_rounds = 4
const in_line_degrees = 3.0

pub fn Move.made(self, joint: Int) -> Int { @to.ticks[joint] - @from.ticks[joint] }

// Whether the end of a joint's range took away enough of its turn to notice.
pub fn Move.is_blocked(self, joint: Int) -> Bool {
  (@wanted[joint] - @made(joint)).abs() > same_pose_ticks
}

// Whether that end was set by the servo's travel, short of the limit.
pub fn Move.is_blocked_by_servo(self, joint: Int) -> Bool {
  segment = @from.segments[joint]
  if not @is_blocked(joint) { return false }
  if @wanted[joint] < 0 { segment.lowest() > segment.low } else { segment.highest() < segment.high }
}

// What the page means by a stall: after this many of the moves, every joint is within 0.005° of
// where it was one to four rounds earlier.
pub spec fn has_come_back(moves: [Move], count: Int, steps_per_round: Int) -> Bool {
  any rounds in 1..=4 {
    rounds * steps_per_round <= count
      and is_same_pose(moves[count - rounds * steps_per_round].from, moves[count - 1].to)
  }
}

spec fn is_same_pose(one: Leg, other: Leg) -> Bool {
  every joint, ticks in one.ticks {
    other.ticks.get(joint) is some(others) and -5 <= ticks - others <= 5
  }
}

// Whether the leg is back where it was a few whole rounds ago, from where it would do the same
// again.
pub fn has_stalled(moves: [Move], steps_per_round: Int) -> Bool {
  require steps_per_round >= 1
  claim result == has_come_back(moves, moves.size, steps_per_round)

  latest = moves.last() else return false
  for rounds in 1..=min(longest_cycle_rounds, moves.size / steps_per_round) {
    earlier = moves[moves.size - rounds * steps_per_round].from
    if largest_difference(earlier, latest.to) <= same_pose_ticks { return true }
  }

  false
}

pub fn find_cause(pose: Leg, last_round: [Move], target: Target) -> Cause {
  if target.error(pose) <= leg.to_float(target.tolerance) { return :rounding }
  if last_round.any(move => largest_difference(move.from, move.to) > ticks_per_degree / 2) {
    return :twitching
  }

  if is_in_line(pose, target) { return :in_line }
  joints = blocked_joints(pose, last_round)
  if joints.is_empty() { :faded } else { :at_range_ends(joints) }
}

fn largest_difference(one: Leg, other: Leg) -> Int {
  claim (result <= same_pose_ticks) == is_same_pose(one, other)

  var largest = 0
  for joint, ticks in one.ticks { largest = max(largest, (ticks - other.ticks[joint]).abs()) }

  largest
}

// If every segment is parallel to the error, each joint can only move the foot across it.
fn is_in_line(pose: Leg, target: Target) -> Bool {
  error_bearing = (target.point() - pose.foot()).bearing()
  for joint in 0..pose.joint_count() {
    slant = (pose.bearing(joint) - error_bearing).floor_mod(180.0)
    if in_line_degrees < slant < 180.0 - in_line_degrees { return false }
  }

  true
}

fn blocked_joints(pose: Leg, moves: [Move]) -> List<Int> {
  var joints = List<Int>()
  for joint in 0..pose.joint_count() {
    if moves.any(move => move.is_blocked(joint)) { joints.push(joint) }
  }

  joints
}
