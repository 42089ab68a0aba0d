// Both methods' errors at every step. The picture stretches, so its labels are HTML.
import ../drawing/paths
import ../drawing/plot { Plot }
import ../rules/leg
import ../rules/methods { Method }
import ../rules/point { Point }
import ../state/playback
import ../state/selection

pub view Chart() {
  live series = selection.attempts.map(plot.errors)
  live tolerance = leg.to_float(selection.target.tolerance)
  live largest = @series.filter_map(errors => errors.max()).max() else 0.0
  live axes = Plot(playback.last_step, max(@largest, @tolerance))

  <section class="chart tile">
    <header>
      <h2>"Whole-degree error, mm"</h2>
      for method in Method.all { <span class="name {method.name}">{method.title}</span> }
    </header>
    <div class="plot">
      <svg
        viewBox="0 0 100 100"
        preserveAspectRatio="none"
        role="img"
        aria-label="The error at each step"
      >
        for (label, y) in @axes.levels() key label { <path class="level" d="M0 {y} H100"/> }
        <rect
          class="band"
          y={@axes.y(@tolerance)}
          width="100"
          height={100.0 - @axes.y(@tolerance)}
        />
        <path class="playhead" d="M{@axes.x(playback.step)} 0 V100"/>
        for index, run in selection.attempts key index {
          <Line method={run.method} points={@axes.line(@series[index])}/>
        }
      </svg>
      for (label, y) in @axes.levels() key label {
        <span class="tick" style.top="{y}%">{label}</span>
      }
      <span class="band-label">"Within tolerance"</span>
    </div>
    <footer><span>"Start"</span><span>"Step {playback.last_step}"</span></footer>
  </section>
}

view Line(method: Method, points: List<Point>) {
  live shown = points[min(playback.step, points.size - 1)]

  <g class="line {method.name}">
    <polyline points={paths.polyline(points)}/>
    <path class="now" d={paths.dots([@shown])}/>
  </g>
}
