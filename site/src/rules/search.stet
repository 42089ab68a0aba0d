// Decides whether any whole-degree pose lands on a target. It knows nothing of the two methods or
// their starting pose, and is the only source of the page's "out of reach".
//
// There are too many poses to try one by one, so it works on boxes of them. If the middle pose of a
// box misses by more than the foot could move within that box, then every pose in it misses.
// Otherwise the box is cut in two.
import ./boxes { Span, is_in_box, with_span }
import ./landing { are_in_range, is_within_tolerance }
import ./leg { Segment }
import ./stretch
import ./target { Target }

pub type Finding = reachable(angles: List<Int>) | unreachable | undecided

// The finding is undecided if the search would take more than `most_boxes`.
pub fn find_pose(segments: [Segment], target: Target, most_boxes: Int = 500_000) -> Finding {
  claim if result is :reachable(angles) {
    are_in_range(segments, angles) and is_within_tolerance(segments, angles, target)
  }

  claim if result is :unreachable {
    every angles: List<Int> {
      not (are_in_range(segments, angles) and is_within_tolerance(segments, angles, target))
    }
  }

  if stretch.is_too_far(segments, target) { return :unreachable }

  var budget = most_boxes
  box = segments.map(segment => Span { low: segment.lowest(), high: segment.highest() })
  finding = search(segments, target, box, edit budget)
  if finding is not :reachable(_) { return finding }

  // The first pose to turn up tends to be on the tolerance's edge, so look for a surer one.
  surer = search(segments, target.tightened(), box, edit budget)
  if surer is :reachable(angles) and landing.lands(segments, angles, target) {
    surer
  } else {
    finding
  }
}

fn search(segments: [Segment], target: Target, box: [Span], edit budget: Int) -> Finding {
  require box.size == segments.size
  claim if result is :reachable(angles) {
    is_in_box(box, angles) and is_within_tolerance(segments, angles, target)
  }

  claim if result is :unreachable {
    every angles: List<Int> {
      not (is_in_box(box, angles) and is_within_tolerance(segments, angles, target))
    }
  }

  if budget <= 0 { return :undecided }
  budget -= 1

  middle = box.map(span => span.middle())
  (across, down) = landing.gaps(segments, middle, target)
  if landing.is_small_gap(across, down, target) { return :reachable(middle) }

  margin = landing.tolerance_grains(target) + boxes.most_drift(segments, box)
  if across.abs() > margin or down.abs() > margin {
    prove every angles: List<Int> {
      not (is_in_box(box, angles) and is_within_tolerance(segments, angles, target))
    } by {
      boxes.far_box_misses(segments, target, box, middle, angles)
    }

    return :unreachable
  }

  joint = boxes.joint_to_cut(segments, box) else return :unreachable
  first =
    search(segments, target, with_span(box, joint, box[joint].low, middle[joint]), edit budget)
  if first is not :unreachable { return first }
  search(segments, target, with_span(box, joint, middle[joint] + 1, box[joint].high), edit budget)
}
