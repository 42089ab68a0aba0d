// The angles and servo numbers for a pose, and how far from the target they leave the foot.
import icons { Icon }
import widgets/toasts
import ../drawing/words
import ../rules/landing
import ../rules/leg { Leg, Segment }
import ../rules/servos
import ../rules/target { Target }
import ../state/copier { Copier }
import ./loupe { Loupe }

pub view Readout(pose: Leg, target: Target) {
  <div class="readout">
    <Loupe pose={pose} target={target}/>
    <dl class="errors">
      <dt>"Whole-degree error"</dt>
      <dd class="miss">{words.distance(landing.miss(pose, target))}</dd>
      <dt>"Before rounding"</dt>
      <dd class="exact">{words.distance(target.error(pose))}</dd>
    </dl>
    <div class="servos">
      <Gauges pose={pose}/>
      <CopyButton pose={pose} target={target}/>
    </div>
  </div>
}

// It's laid out as a Readout is, so that the page holds still when a drag ends the walk.
pub view WalkReadout(pose: Leg) {
  live foot = pose.foot()

  <div class="readout">
    <div class="no-loupe"><Icon name={icons.footprints}/></div>
    <dl class="errors">
      <dt>"Foot forward"</dt>
      <dd class="forward">"{leg.nearest_int(@foot.x)} mm"</dd>
      <dt>"Foot down"</dt>
      <dd class="down">"{leg.nearest_int(@foot.y)} mm"</dd>
    </dl>
    <div class="servos">
      <Gauges pose={pose}/>
      <button class="small" disabled><Icon name={icons.clipboard_copy}/>"Copy angles"</button>
    </div>
  </div>
}

view Gauges(pose: Leg) {
  live numbers = servos.numbers_for(pose)

  for joint, angle in landing.angles_for(pose) key joint {
    <div class="gauge" class.at-range-end={pose.is_at_range_end(joint)}>
      <span>{words.joint_title(joint)}</span>
      <span class="track">
        <span class="needle" style.left="{percent_of_range(pose.segments[joint], angle)}%"></span>
      </span>
      <b>"{angle}°"</b>
      if pose.segments[joint].servo_zero is not none {
        <span class="servo-number" data-tip="Servo number">"{@numbers[joint]}"</span>
      }
    </div>
  }
}

fn percent_of_range(segment: Segment, angle: Int) -> Int {
  (lowest, highest) = (segment.lowest(), segment.highest())
  if lowest == highest { return 50 }
  (angle - lowest) * 100 / (highest - lowest)
}

pub view CopyButton(pose: Leg, target: Target) {
  <button class="small copy" on.click={copy_angles(pose, target)}>
    <Icon name={icons.clipboard_copy}/>"Copy angles"
  </button>
}

action copy_angles(pose: Leg, target: Target) {
  queue if running

  spec exported = servos.numbers_for(pose)
  spec does_land = landing.is_within_tolerance(pose.segments, landing.angles_for(pose), target)
  claim before Copier.write(copied) { servos.reads_as(copied, exported) }
  claim before Copier.write(_) { servos.can_take_all(pose.segments, exported) }
  claim before toasts.show(_, kind: kind) { kind == :error or (kind == :success) == does_land }

  // If the browser refuses, the clipboard still has older angles, so no notice may say otherwise.
  claim before toasts.show(_, kind: kind) { kind == :error or Copier.write returned :copied }
  claim before toasts.show(notice) {
    Copier.write returned :copied
      or (not notice.starts_with("Copied") and notice.contains(servos.export_text(exported)))
  }

  text = servos.export_text(servos.numbers_for(pose))
  if await Copier.write(text) is not :copied {
    toasts.show(
      "This browser wouldn’t copy the angles. They are {text}.",
      kind: :error,
      duration: 0s,
    )
  } else if not landing.lands(pose.segments, landing.angles_for(pose), target) {
    miss = words.distance(landing.miss(pose, target))
    toasts.show("Copied {text}. These angles miss by {miss}.", kind: :warning)
  } else {
    toasts.show("Copied {text}. These angles land.", kind: :success)
  }
}
