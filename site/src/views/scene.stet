// The side view of one attempt.
import ../drawing/camera { Camera, height, width }
import ../drawing/paths { placement, polyline }
import ../rules/attempt { Attempt }
import ../rules/leg
import ../rules/methods { Method }
import ../rules/stride
import ../rules/target { Target }
import ../rules/walk { Pace }
import ../state/bench
import ../state/framing
import ../state/playback
import ../state/reach
import ./intent
import ./robot

pub view Scene(run: Attempt, step: Size, progress: leg.Fraction, camera: Camera) {
  <svg viewBox="0 0 {width} {height}" role="img" aria-label="Side view of the leg">
    <Grid camera={camera}/>
    <Region camera={camera}/>
    <robot.Body camera={camera}/>
    <polyline class="start" points={camera.trace(run.start.points())}/>
    if playback.pace is some(pace) {
      <Walking method={run.method} pace={pace} camera={camera}/>
    } else {
      <Reaching run={run} step={step} progress={progress} camera={camera}/>
    }
    <Foothold target={run.target} camera={camera}/>
    if bench.has_several { <Marks method={run.method}/> }
  </svg>
}

view Reaching(run: Attempt, step: Size, progress: leg.Fraction, camera: Camera) {
  live pose = run.pose_during(step, progress)

  if run.has_failed_at(step) and reach.solution is some(landing) {
    <polyline class="solution" points={camera.trace(landing.points())}/>
  }
  <Trail run={run} step={step} camera={camera}/>
  <robot.PosedLeg pose={@pose} camera={camera}/>
  <intent.NextMove run={run} step={step} camera={camera}/>
  if run.outcome_at(step) is some(:stalled(cause)) {
    <intent.Obstacle run={run} cause={cause} camera={camera}/>
  }
  <polyline class="error" points={camera.trace([@pose.foot(), run.target.point()])}/>
}

view Walking(method: Method, pace: Pace, camera: Camera) {
  live plan = stride.of_method(bench.strides, method)
  live path = camera.trace(walk.poses(@plan).map(pose => pose.foot()))

  <robot.PosedLeg pose={walk.pose_at(@plan, pace)} camera={camera}/>
  <polyline class="path" points={@path}/>
}

view Grid(camera: Camera) {
  live spacing = F64(camera.grid_step()) * camera.scale

  <path class="grid" d={paths.grid(camera.hip, @spacing, width, height)}/>
  <path class="ruler" d="M14 {height - 18.0} v5 h{@spacing} v-5"/>
  <text x="14" y={height - 24.0}>"{camera.grid_step()} mm"</text>
}

view Region(camera: Camera) {
  live arcs =
    reach.region.arcs.map(arc => paths.arc(camera.hip, arc.radius * camera.scale, arc.from, arc.to))

  <path
    class="region"
    d={@arcs.join(" ")}
    stroke-width={reach.region.ring_width * camera.scale * 1.5}
  />
}

view Trail(run: Attempt, step: Size, camera: Camera) {
  live points = run.footprints(step).map(place => camera.to_picture(place))

  <polyline class="trail" points={polyline(@points)}/>
  <path class="footprints" d={paths.dots(@points)}/>
}

view Foothold(target: Target, camera: Camera) {
  <g class="foothold" transform={placement(camera.to_picture(target.point()))}>
    <circle class="tolerance" r={leg.to_float(target.tolerance) * camera.scale}/>
    <circle r="13"/>
    <path d="M0 -19 v10 M0 19 v-10 M-19 0 h10 M19 0 h-10"/>
  </g>
}

// Every foothold of a stride, with a line to its number, and a cross if the method misses it.
view Marks(method: Method) {
  live misses = stride.of_method(bench.strides, method).misses()

  for foothold, drawn in framing.drawn_footholds key foothold {
    <g class="mark" class.missed={@misses.has(foothold)}>
      <polyline class="leader" points={polyline([drawn, framing.drawn_tags[foothold]])}/>
      <g class="spot" transform={placement(drawn)}>
        if @misses.has(foothold) { <path d="M-6 -6 L6 6 M-6 6 L6 -6"/> } else { <circle r="7"/> }
      </g>
    </g>
  }
}
