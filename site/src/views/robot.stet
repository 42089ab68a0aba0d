// The robot, as it's drawn in a side view.
import ../drawing/camera { Camera }
import ../drawing/paths { placement, polyline }
import ../rules/leg { Leg }

const range_radius = 30.0

pub view Body(camera: Camera) {
  <g class="body" transform={placement(camera.hip)}>
    <path class="antenna" d="M-62 -36 l-7 -18"/>
    <circle class="eye" cx="-70" cy="-56" r="3.5"/>
    <path
      class="casing"
      d="M-74 -37 H26 q22 0 26 20 l2 12 q1 13 -12 13 H-74 q-12 0 -12 -12 v-21 q0 -12 12 -12 Z"
    />
    <path class="vents" d="M-68 -24 v19 m9 0 v-19 m9 0 v19"/>
    <rect class="visor" x="20" y="-28" width="25" height="14" rx="7"/>
    <circle class="eye" cx="37" cy="-20" r="3.5"/>
  </g>
}

pub view PosedLeg(pose: Leg, camera: Camera) {
  live points = pose.points().map(place => camera.to_picture(place))
  live foot = @points[pose.joint_count()]

  <g class="leg">
    for joint, segment in pose.segments key joint {
      above = pose.bearing(joint) - pose.degrees(joint)
      <path
        class="range"
        class.at-range-end={pose.is_at_range_end(joint)}
        d={paths.wedge(
          @points[joint],
          range_radius,
          above + F64(segment.lowest()),
          above + F64(segment.highest()),
        )}
      />
    }
    <polyline class="bones" points={polyline(@points)}/>
    <polyline class="groove" points={polyline(@points)}/>
    for joint in 0..pose.joint_count() {
      <g
        class="servo"
        class.at-range-end={pose.is_at_range_end(joint)}
        transform={placement(@points[joint], bearing: pose.bearing(joint))}
      >
        <circle r="9"/>
        <path d="M0 -1 V5"/>
      </g>
    }
    <circle class="foot" cx={@foot.x} cy={@foot.y} r="4.5"/>
  </g>
}
