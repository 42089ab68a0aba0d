// What the search says of each foothold. It doesn't read the attempts, so no stall can sway it.
import ../drawing/workspace { Workspace }
import ../rules/leg { Leg, Segment }
import ../rules/search { Finding }
import ../rules/target { Target }
import ./bench
import ./saving
import ./selection

// A search can take too long to repeat at every move of a drag, so it waits for the drop.
live segments = saving.settled.segments
live targets = saving.settled.targets()
live target = @targets[selection.foothold]

// An answer is kept with its whole question, so that it can't be given for another.
type Answer { segments: List<Segment>, target: Target, finding: Finding }

var answers: List<Answer> = []

fn recall(leg_segments: [Segment], aim: Target) -> Finding? {
  @answers.first_where(answer => answer.target == aim and answer.segments == leg_segments)?.finding
}

live recalled = recall(@segments, @target)
live searched = @recalled else search.find_pose(@segments, @target)

// Twelve searches could hold the page up for seconds, so only the selected foothold's is made at
// once. The others take turns, and give way to a drag.
task search_the_rest {
  run while not bench.has_draft
  restart on @segments, @targets, @target

  if @recalled is none {
    @answers.push(Answer { segments: @segments, target: @target, finding: @searched })
  }

  @answers.retain(answer => answer.segments == @segments and @targets.has(answer.target))
  for aim in copy @targets {
    if recall(@segments, aim) is not none { continue }
    _ = await Window.next_frame()
    @answers.push(Answer {
      segments: @segments,
      target: aim,
      finding: search.find_pose(@segments, aim),
    })
  }
}

// It's none while the page shows something other than what was searched.
pub live finding: Finding? = if bench.current.segments == @segments
    and selection.target == @target {
  @searched
} else {
  none
}

pub fn finding_at(foothold: Size) -> Finding? {
  if foothold == selection.foothold { return @finding }
  recall(bench.current.segments, bench.current.target_at(foothold))
}

pub live solution: Leg? = if @finding is some(:reachable(angles)) {
  Leg.from_degrees(@segments, angles)
} else {
  none
}

pub live region = Workspace(@segments)
