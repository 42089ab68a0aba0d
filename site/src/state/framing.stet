// What the side views take in, and where they draw the footholds.
import ../drawing/camera { Camera }
import ../drawing/tags
import ../rules/point { Point }
import ../rules/stride { Stride }
import ../rules/walk
import ./bench
import ./saving

pub var is_close_up = false

// The view doesn't follow a draft or the selection, or it would shift under the pointer.
pub live camera = if @is_close_up {
  Camera.close_up(stride.for_each_method(saving.settled).flat_map(places_visited))
} else {
  Camera(saving.settled.segments, saving.settled.targets().map(aim => aim.point()))
}

fn places_visited(plan: Stride) -> List<Point> {
  if plan.attempts.size == 1 { return plan.places() }
  plan.places() + walk.poses(plan).flat_map(pose => pose.points())
}

// Where each foothold and its number are in the picture.
pub live drawn_footholds = bench.current.targets().map(aim => @camera.to_picture(aim.point()))
pub live drawn_tags = tags.place(@drawn_footholds)

pub fn toggle_close_up() { @is_close_up = not @is_close_up }
