// What the search says of the target. It doesn't read the attempts, so no stall can sway it.
import ../drawing/workspace { Workspace }
import ../rules/leg { Leg }
import ../rules/search { Finding }
import ./bench

// A search can take too long to repeat at every move of a drag, so it waits for the drop.
live segments = bench.settled.start.segments
live target = bench.settled.target_at(bench.selected)
live searched = search.find_pose(@segments, @target)

// It's none while the page shows something other than what was searched.
pub live finding: Finding? = if bench.current.start.segments == @segments
    and bench.target == @target {
  @searched
} else {
  none
}

pub live solution: Leg? = if @finding is some(:reachable(angles)) {
  Leg.from_degrees(@segments, angles)
} else {
  none
}

pub live region = Workspace(@segments)
