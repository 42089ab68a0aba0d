// A magnified view of the target, since a tolerance is only a pixel or two in the side view.
import ../drawing/paths
import ../rules/landing
import ../rules/leg { Leg }
import ../rules/point { Point }
import ../rules/target { Target }

const tolerance_radius = 16.0
const view_radius = 42.0

pub view Loupe(pose: Leg, target: Target) {
  live exact = magnified(pose, target)
  live rounded = magnified(landing.rounded(pose), target)

  <svg
    class="loupe"
    viewBox="-50 -50 100 100"
    role="img"
    aria-label="The foot and the tolerance, magnified"
  >
    <circle class="lens" r="49"/>
    <path class="crosshair" d="M-49 0 H49 M0 -49 V49"/>
    <circle class="allowed" r={tolerance_radius}/>
    if @exact.length() <= view_radius {
      <circle class="exact-foot" r="5.5" transform={paths.placement(@exact)}/>
    }
    if @rounded.length() <= view_radius {
      <circle class="servo-foot" r="3.5" transform={paths.placement(@rounded)}/>
    } else {
      // An arrow on the rim points to a foot that's out of view.
      rim = Point.polar(view_radius, @rounded.bearing())
      <path
        class="servo-foot"
        d="M-5 -4 L0 5 L5 -4 Z"
        transform={paths.placement(rim, bearing: @rounded.bearing())}
      />
    }
  </svg>
}

fn magnified(pose: Leg, aim: Target) -> Point {
  (pose.foot() - aim.point()) * (tolerance_radius / leg.to_float(aim.tolerance))
}
