// The handles that lie over a side view. They're HTML, so that they stay the size of a fingertip
// however small the picture gets.
import ../drawing/camera
import ../drawing/words
import ../pressing/dragging
import ../pressing/picking { Hit }
import ../rules/methods { Method }
import ../rules/point { Point }
import ../rules/stride
import ../state/bench
import ../state/framing
import ../state/selection

pub view Handles(method: Method, children: view()) {
  // A handle hears a press first, but only the stage knows where that is in the picture.
  var hit: Hit? = none
  live misses = stride.of_method(bench.strides, method).misses()

  <div
    class="stage"
    on.pointerdown={dragging.press(method, @hit.take() else :paper, event)}
    on.pointermove={dragging.move(event)}
    on.pointerup={dragging.release(event)}
    on.pointercancel={dragging.interrupt(event)}
  >
    children()
    for foothold, drawn in framing.drawn_footholds key foothold {
      if foothold == selection.foothold { continue }
      <Handle
        at={drawn}
        class="other"
        title="Foothold {foothold + 1}"
        on.pointerdown={@hit = picking.hit_on_handle(:foothold(foothold))}
      />
    }
    for joint in 0..bench.current.joint_count() {
      <Handle
        at={picking.position(:segment(method, joint))}
        class="bend bend-{joint}"
        title="Drag to bend the starting pose’s {words.joint_name(joint)}"
        on.pointerdown={@hit = picking.hit_on_handle(:segment(method, joint))}
      />
    }
    <Handle
      at={picking.position(:foothold(selection.foothold))}
      class="aim"
      role="application"
      tabindex="0"
      aria-label="Target. The arrow keys move it."
      on.pointerdown={@hit = picking.hit_on_handle(:foothold(selection.foothold))}
      on.keydown={nudge(event)}
    />
    if bench.has_several {
      for foothold, drawn in framing.drawn_tags key foothold {
        <Handle
          at={drawn}
          class="tag"
          class.selected={foothold == selection.foothold}
          class.missed={@misses.has(foothold)}
          title="Foothold {foothold + 1}{if @misses.has(foothold) { ", missed" } else { "" }}"
          on.pointerdown={@hit = picking.hit_on_number(foothold)}
        >
          "{foothold + 1}"
        </Handle>
      }
    }
  </div>
}

view Handle(at: Point, children: view() = view() {}, ...div) {
  <div
    class="handle"
    style.left="{at.x / camera.width * 100.0}%"
    style.top="{at.y / camera.height * 100.0}%"
    ...
  >
    children()
  </div>
}

fn nudge(event: KeyEvent) {
  direction = match event.key {
    "ArrowLeft" => Point { x: -1.0 }
    "ArrowRight" => Point { x: 1.0 }
    "ArrowUp" => Point { y: -1.0 }
    "ArrowDown" => Point { y: 1.0 }
    else => return
  }

  event.prevent_default()
  distance = if event.shift { 10.0 } else { 1.0 }
  bench.apply(
    bench.current.with_target_at(
      selection.foothold,
      selection.target.point() + direction * distance,
    )
  )
}
