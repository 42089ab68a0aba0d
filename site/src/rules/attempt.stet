// A method's whole run at a target, which is worked out at once so that it can be played and
// rewound.
import ./leg { Leg }
import ./methods { Damping, Method }
import ./point { Point }
import ./servos
import ./stall { Cause, Move }
import ./target { Target }

pub const most_steps = 300

// There's no case for "unreachable", since an attempt can't know that.
pub type Outcome = landed | stalled(Cause) | out_of_steps

pub type Attempt {
  pub readonly method: Method,
  pub readonly target: Target,
  pub readonly start: Leg,
  pub readonly moves: List<Move>,
  pub readonly end: Leg,
  pub readonly outcome: Outcome,
}
  claim @end.segments == @start.segments
  claim every move in @moves { keeps_segments(move, @start) }
  claim every move in @moves { not exports_land(move.from, @target) }
  claim (@outcome == :landed) == exports_land(@end, @target)

spec fn keeps_segments(move: Move, start: Leg) -> Bool {
  move.from.segments == start.segments and move.to.segments == start.segments
}

spec fn exports_land(pose: Leg, target: Target) -> Bool {
  servos.is_within_tolerance(pose.segments, servos.angles_for(pose), target)
}

pub fn Attempt.new(method: Method, start: Leg, target: Target, damping: Damping) -> Attempt {
  claim result.start == start and result.target == target and result.method == method

  var moves = List<Move>(), pose = start
  loop {
    if judge(pose, moves, method, target) is some(outcome) {
      return Attempt { method, target, start, moves, end: pose, outcome }
    }

    wanted = method.propose(pose, target.point(), damping, moves.size)
    next = pose.turned(wanted)
    moves.push(Move { from: pose, wanted, to: next })
    pose = next
  }
}

// Returns none if the attempt should go on.
fn judge(pose: Leg, moves: [Move], method: Method, target: Target) -> Outcome? {
  if servos.lands(pose.segments, servos.angles_for(pose), target) { return :landed }

  round = method.steps_per_round(pose)
  if stall.has_stalled(moves, round) {
    return :stalled(stall.find_cause(pose, moves[moves.size - round..], target))
  }

  if moves.size >= most_steps { :out_of_steps } else { none }
}

pub fn Attempt.step_count(self) -> Size { @moves.size }

// The pose after this many steps. The leg stays where it ended while the other method goes on.
pub fn Attempt.pose_at(self, step: Size) -> Leg {
  claim result.segments == @start.segments

  if @moves.get(step) is some(move) { move.from } else { @end }
}

// The pose that's drawn when a fraction of the next move has been played.
pub fn Attempt.pose_during(self, step: Size, fraction: F64) -> Leg {
  claim result.segments == @start.segments

  @pose_at(step).toward(@pose_at(step + 1), fraction)
}

// The moves by which a stall's cause was judged.
pub fn Attempt.last_round(self) -> List<Move> {
  @moves[max(@moves.size - @method.steps_per_round(@start), 0)..]
}

// What the page declares after this many steps, which is nothing while there's a move to come.
pub fn Attempt.outcome_at(self, step: Size) -> Outcome? {
  claim (result is some(:landed)) == exports_land(@pose_at(step), @target)

  if step < @moves.size { none } else { @outcome }
}

pub fn Attempt.has_failed_at(self, step: Size) -> Bool {
  @outcome_at(step) is some(:stalled(_) | :out_of_steps)
}

// Where the foot has been, up to this step.
pub fn Attempt.footprints(self, step: Size) -> List<Point> {
  List.filled_by(min(step, @step_count()) + 1, earlier => @pose_at(earlier).foot())
}

// The target, and everywhere that a joint or the foot stops.
pub fn Attempt.places(self) -> List<Point> {
  @moves.flat_map(move => move.from.points()) + @end.points() + [@target.point()]
}
