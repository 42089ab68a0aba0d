// Draws what a method means to do. A turn is shown as the arc that it alone would swing the foot
// through. The part that a range refuses is only ever an arc, and is never drawn as a pose.
import ../drawing/camera { Camera }
import ../drawing/paths
import ../rules/attempt { Attempt }
import ../rules/leg { Leg, to_degrees }
import ../rules/methods
import ../rules/point { Point }
import ../rules/stall { Cause, Move }

pub view NextMove(run: Attempt, step: Size, camera: Camera) {
  move = run.moves.get(step) else return

  <polyline class="next-pose" points={camera.trace(move.to.points())}/>
  if run.method == :ccd {
    pivot = move.from.points()[methods.ccd_joint(move.from, step)]
    <polyline class="sight" points={camera.trace([move.from.foot(), pivot, run.target.point()])}/>
  }
  <Turns move={move} camera={camera}/>
}

pub view Obstacle(run: Attempt, cause: Cause, camera: Camera) {
  if cause is :in_line { <Leeway pose={run.end} camera={camera}/> }
  if cause is :at_range_ends(_) | :twitching {
    for index, move in run.last_round() key index {
      if cause is :twitching {
        <polyline class="next-pose" points={camera.trace(move.from.points())}/>
      }
      <Turns move={move} camera={camera}/>
    }
  }
}

view Turns(move: Move, camera: Camera) {
  live foot = camera.to_picture(move.from.foot())

  for joint, wanted in move.wanted key joint {
    pivot = camera.to_picture(move.from.points()[joint])
    made = move.made(joint)
    if made != 0 {
      <g class="made"><Swing pivot={pivot} foot={@foot} from={0} to={made}/></g>
    }
    if move.is_blocked(joint) {
      <g class="blocked"><Swing pivot={pivot} foot={@foot} from={made} to={wanted}/></g>
    }
  }
}

// The foot's way round a pivot, between two turns that are given in ticks.
view Swing(pivot: Point, foot: Point, from: Int, to: Int) {
  live radius = (foot - pivot).length()
  live start = (foot - pivot).bearing() + to_degrees(from)
  live end = (foot - pivot).bearing() + to_degrees(to)
  live has_room_for_head = (@end - @start).to_radians().abs() * @radius > 8.0

  <path class="swing" d={paths.arc(pivot, @radius, @start, @end)}/>
  if @has_room_for_head {
    heading = if to > from { @end + 90.0 } else { @end - 90.0 }
    <path
      d="M-4 -7 L0 0 L4 -7"
      transform={paths.placement(pivot + Point.polar(@radius, @end), bearing: heading)}
    />
  }
}

// The only way that the foot of a leg in line can move.
view Leeway(pose: Leg, camera: Camera) {
  <path
    class="leeway"
    d="M-58 0 H58 M-51 -4 L-58 0 L-51 4 M51 -4 L58 0 L51 4"
    transform={paths.placement(camera.to_picture(pose.foot()), bearing: pose.bearing(0))}
  />
}
