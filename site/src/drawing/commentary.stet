// What the page says about an attempt at each step.
import ../rules/attempt { Attempt, Outcome }
import ../rules/landing
import ../rules/leg { Leg }
import ../rules/methods { Method }
import ../rules/search { Finding }
import ../rules/stall { Cause, Move }
import ./words { joint_name }

pub data Remark { headline: Text, detail: Text }

pub fn remark(run: Attempt, step: Size) -> Remark {
  outcome = run.outcome_at(step) else return on_move(run, step)
  match outcome {
    :landed => Remark {
      headline: "Landed in {run.step_count().with_noun("step", "steps")}",
      detail: "Rounded to whole degrees, these angles put the foot {miss(run)} from the target, within the tolerance of {run.target.tolerance} mm.",
    }
    :stalled(cause) => on_stall(run, cause)
    :out_of_steps => Remark {
      headline: "Stopped after {run.step_count()} steps",
      detail: "It was still moving, but hadn’t landed.",
    }
  }
}

fn on_move(run: Attempt, step: Size) -> Remark {
  move = run.moves[step]
  var turns = List<Text>(), refusals = List<Text>()
  for joint, wanted in move.wanted {
    if move.made(joint) != 0 {
      turns.push("{joint_name(joint)} {words.turn(move.made(joint))}")
    }

    if move.is_blocked(joint) {
      stop = if move.is_blocked_by_servo(joint) { "its servo stops" } else { "its limit is" }
      refusals.push(
        "The {joint_name(joint)} wants {words.turn(wanted)}, but {stop} at {angle(move.to, joint)}."
      )
    }
  }

  Remark {
    headline: "Next: {if turns.is_empty() { "no turn" } else { turns.join(", ") }}",
    detail: if refusals.is_empty() { reasoning(run, step) } else { refusals.join(" ") },
  }
}

fn reasoning(run: Attempt, step: Size) -> Text {
  match run.method {
    :ccd => "It looks from the {joint_name(methods.ccd_joint(run.start, step))}, and lines the foot up with the target."
    :dls => "It shares the error among the joints, by how well each one’s arc carries the foot toward the target."
  }
}

fn on_stall(run: Attempt, cause: Cause) -> Remark {
  match cause {
    :in_line => Remark {
      headline: if is_straight(run.end) {
        "Stalled by a straight knee"
      } else {
        "Stalled with the leg folded flat"
      },
      detail: "The leg lies along the line to the target, so every joint can only swing the foot sideways.",
    }
    :at_range_ends(joints) => on_range_ends(run, joints)
    :rounding => Remark {
      headline: "Stalled by rounding",
      detail: "Its exact angles are within tolerance, but the servos take whole degrees, and those miss by {miss(run)}.",
    }
    :twitching => Remark {
      headline: "Stalled in a twitch",
      detail: "It overshoots, and keeps coming back to the same poses.",
    }
    :faded => Remark {
      headline: "Stalled as its moves faded",
      detail: "Its turns have shrunk until they get it almost nowhere.",
    }
  }
}

fn on_range_ends(run: Attempt, joints: [Int]) -> Remark {
  held_by_servos = joints.count(joint => is_held_by_servo(run, joint))
  culprit = if held_by_servos == 0 {
    if joints.size == 1 { "a joint limit" } else { "joint limits" }
  } else if held_by_servos == joints.size {
    "a servo’s travel"
  } else {
    "a servo’s travel and a joint limit"
  }

  ending = if held_by_servos == 0 { " to find another way" } else { "" }
  Remark {
    headline: "Stalled by {culprit}",
    detail: "It’s pushing against {range_ends(run, joints)}, and never backs off{ending}.",
  }
}

// What to try after a failure. `finding` is none if the target hasn't been searched yet.
pub fn advice(run: Attempt, step: Size, finding: Finding?) -> Str? {
  // No starting pose or damping can land on a target that the search has ruled out.
  claim (result is not none) == (run.has_failed_at(step) and finding is not some(:unreachable))

  if not run.has_failed_at(step) or finding is some(:unreachable) { return none }
  remedy(run.outcome, run.method)
}

table remedy(outcome: Outcome, method: Method) -> Str {
  :stalled(:in_line)                | _    => "Try bending the starting pose off that line."
  :stalled(:twitching)              | :dls => "Try more damping."
  :stalled(:faded) or :out_of_steps | :dls => "Try another starting pose, or change the damping."
  _                                 | _    => "Try another starting pose."
}

// A leg that's in line has each lower joint either open or doubled back.
fn is_straight(pose: Leg) -> Bool {
  pose.ticks[1..].all(ticks => leg.to_degrees(ticks).abs() < 90.0)
}

fn is_held_by_servo(run: Attempt, joint: Int) -> Bool {
  run.last_round().any(move => move.is_blocked_by_servo(joint))
}

fn range_ends(run: Attempt, joints: [Int]) -> Text {
  words.listed(joints.map(joint => {
    servo = if is_held_by_servo(run, joint) { " servo" } else { "" }
    "the {joint_name(joint)}{servo}’s {angle(run.end, joint)}"
  }))
}

fn angle(pose: Leg, joint: Int) -> Text { "{landing.angles_for(pose)[joint]}°" }
fn miss(run: Attempt) -> Text { words.distance(landing.miss(run.end, run.target)) }
