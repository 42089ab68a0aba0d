// A method's whole run at a target, which is worked out at once so that it can be played and
// rewound.
import ./landing
import ./leg { Fraction, Leg }
import ./methods { Damping, Method }
import ./point { Point }
import ./servos
import ./stall { Cause, Move }
import ./target { Target }

pub const most_steps = 300

// There's no case for "unreachable", since an attempt can't know that.
pub type Outcome = landed | stalled(Cause) | out_of_steps

pub type Attempt {
  pub readonly method: Method,
  pub readonly target: Target,
  pub readonly damping: Damping,
  pub readonly start: Leg,
  pub readonly moves: List<Move>,
  pub readonly end: Leg,
  pub readonly outcome: Outcome,
}
  claim @end.segments == @start.segments
  claim every move in @moves { keeps_segments(move, @start) }
  claim every move in @moves { not exports_land(move.from, @target) }
  claim (@outcome == :landed) == exports_land(@end, @target)
  // The moves are a chain from the starting pose to the end, and each is the method's own.
  claim every step in 0..@moves.size { @moves[step].from == pose_after(@start, @moves, step) }
  claim @end == pose_after(@start, @moves, @moves.size)
  claim every step, move in @moves {
    move.wanted == @method.propose(move.from, @target.point(), @damping, step)
  }
  claim every move in @moves { leg.is_turned_by(move.from, move.wanted, move.to) }
  // Short of a landing, it ends at the first stall, or else after 300 steps.
  claim if @outcome != :landed {
    (@outcome is :stalled(_))
      == stall.has_come_back(@moves, @moves.size, @method.steps_per_round(@start))
  }
  claim every count in 0..@moves.size {
    not stall.has_come_back(@moves, count, @method.steps_per_round(@start))
  }
  claim @moves.size <= 300 and (@outcome != :out_of_steps or @moves.size == 300)
  // Coordinate descent isn't called stalled before every joint has had its turn.
  claim if @method == :ccd and @outcome is :stalled(_) { @moves.size >= @start.joint_count() }

// Where this many of the moves leave the leg.
spec fn pose_after(start: Leg, moves: [Move], count: Int) -> Leg {
  if count == 0 { start } else { moves[count - 1].to }
}

spec fn keeps_segments(move: Move, start: Leg) -> Bool {
  move.from.segments == start.segments and move.to.segments == start.segments
}

spec fn exports_land(pose: Leg, target: Target) -> Bool {
  landing.is_within_tolerance(pose.segments, landing.angles_for(pose), target)
}

pub fn Attempt.new(method: Method, start: Leg, target: Target, damping: Damping) -> Attempt {
  claim result.start == start and result.target == target and result.method == method
  claim result.damping == damping

  var moves = List<Move>(), pose = start
  loop {
    if judge(pose, moves, method, target) is some(outcome) {
      return Attempt { method, target, damping, start, moves, end: pose, outcome }
    }

    wanted = method.propose(pose, target.point(), damping, moves.size)
    next = pose.turned(wanted)
    moves.push(Move { from: pose, wanted, to: next })
    pose = next
  }
}

// Returns none if the attempt should go on.
fn judge(pose: Leg, moves: [Move], method: Method, target: Target) -> Outcome? {
  if landing.lands(pose.segments, landing.angles_for(pose), target) { return :landed }

  round = method.steps_per_round(pose)
  if stall.has_stalled(moves, round) {
    return :stalled(stall.find_cause(pose, moves[moves.size - round..], target))
  }

  if moves.size >= most_steps { :out_of_steps } else { none }
}

pub fn Attempt.step_count(self) -> Size { @moves.size }

// The pose after this many steps. The leg stays where it ended while the other method goes on.
pub fn Attempt.pose_at(self, step: Size) -> Leg {
  claim result.segments == @start.segments
  claim if step == 0 { result == @start }
  claim if step >= @step_count() { result == @end }

  if @moves.get(step) is some(move) { move.from } else { @end }
}

// The move that's drawn at a step leads from the pose that's shown there to the next one.
pub proof fn shown_poses_form_a_chain(run: Attempt, step: Size) {
  require step < run.step_count()

  spec pose = run.pose_at(step)
  spec next = run.pose_at(step + 1)
  claim run.moves[step].from == pose and run.moves[step].to == next
  claim leg.is_turned_by(
    pose,
    run.method.propose(pose, run.target.point(), run.damping, step),
    next,
  )
}

// Coordinate descent takes the joints in turn from the foot up, and the others hold still.
pub proof fn ccd_shows_one_joint_turning(run: Attempt, step: Size, joint: Size) {
  spec count = run.start.joint_count()

  require run.method == :ccd, step < run.step_count()
  require joint < count, joint != count - 1 - step % count

  claim run.pose_at(step + 1).ticks[joint] == run.pose_at(step).ticks[joint]
}

// The pose that's drawn when a fraction of the next move has been played.
pub fn Attempt.pose_during(self, step: Size, fraction: Fraction) -> Leg {
  claim result.segments == @start.segments
  claim leg.is_between(result, @pose_at(step), @pose_at(step + 1))
  claim if fraction == 0.0 { result == @pose_at(step) }
  claim if fraction == 1.0 { result == @pose_at(step + 1) }

  // So a leg that has landed or stalled holds still while the other plays on.
  claim if step >= @step_count() { result == @end }

  @pose_at(step).toward(@pose_at(step + 1), fraction)
}

// The moves by which a stall's cause was judged.
pub fn Attempt.last_round(self) -> List<Move> {
  @moves[max(@moves.size - @method.steps_per_round(@start), 0)..]
}

// What the page declares after this many steps, which is nothing while there's a move to come.
pub fn Attempt.outcome_at(self, step: Size) -> Outcome? {
  claim (result is some(:landed)) == exports_land(@pose_at(step), @target)

  if step < @moves.size { none } else { @outcome }
}

// Whatever a robot reads from the text of a step can't drive a joint out of its range. If a landing
// was declared there, and only then, it puts the foot of the leg that was entered on the target.
pub proof fn copied_text_does_as_declared(run: Attempt, step: Size, sent: [Int], angles: [Int]) {
  require servos.reads_as(servos.export_text(servos.numbers_for(run.pose_at(step))), sent)
  require servos.turns_joints_to(run.start.segments, sent, angles)

  claim landing.are_in_range(run.start.segments, angles)
  claim (run.outcome_at(step) is some(:landed))
    == landing.is_within_tolerance(run.start.segments, angles, run.target)
}

pub fn Attempt.has_failed_at(self, step: Size) -> Bool {
  claim result == (step >= @step_count() and not exports_land(@end, @target))

  @outcome_at(step) is some(:stalled(_) | :out_of_steps)
}

// Where the foot has been, up to this step.
pub fn Attempt.footprints(self, step: Size) -> List<Point> {
  List.filled_by(min(step, @step_count()) + 1, earlier => @pose_at(earlier).foot())
}

// The target, and everywhere that a joint or the foot stops.
pub fn Attempt.places(self) -> List<Point> {
  @moves.flat_map(move => move.from.points()) + @end.points() + [@target.point()]
}
