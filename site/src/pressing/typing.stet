// A number that's typed without Enter, and the press that follows it. All of that rule is here.
//
// The number is entered when its field loses the focus. That can move everything on the page, and
// it ends a play or a walk, but the press still has to go to what was seen under it. A press sends
// pointerdown, mousedown, mouseup and click, in that order. A finger sends the last three as it
// lifts. So each kind of control has its own moment for the number:
//
// - A button, a checkbox, a label or a summary: at mouseup, when the browser has settled what was
//   clicked, and before the control hears of it. The field keeps the focus until then.
// - A slider: at pointerdown, before the thumb moves.
// - Another field, or a select: as the browser moves the focus there.
// - A side view: at pointerdown, once the press has picked what it takes.
//
// A new control of the first three kinds has nothing to do, since Surface sees to it, unless it's a
// button that stops a play or a walk. That has to be a StartOrStop. Anything else that's dragged
// has to work out what was pressed, await `enter_and_redraw`, and then measure again, as
// dragging.press does. A slider that changes the setup also has to keep or drop its draft, as
// "Starts at" does.
import browser

const focused_field = "input:is([type=number], [inputmode=numeric]):focus"

// It's round the whole page, so that it hears every press.
pub view Surface(children: view(), ...div) {
  <div
    on.pointerdown={begin_slide(event)}
    on.mousedown={begin_click(event)}
    on.mouseup={end_click()}
    ...
  >
    children()
  </div>
}

fn is_typing() -> Bool { document.query_selector(focused_field) is not none }

fn enter_number() {
  if document.query_selector(focused_field) is some(field) { field.blur() }
}

fn pressed_element(event: PointerEvent) -> Element? {
  browser.event_of(event.handle)?.target?.as<Element>()
}

// Drags. These can't wait for the browser to move the focus. A mouse would move it only after the
// drag had begun, which the entry would then end, and a finger wouldn't move it at all.

fn begin_slide(event: PointerEvent) {
  if not is_typing() { return }
  target = pressed_element(event) else return
  if target.matches("input[type=range]") { enter_number() }
}

pub fn enter_and_redraw() {
  enter_number()

  // The field hears that it was left during the first wait, and its number is drawn in the second.
  await next_draw()
  await next_draw()
}

// Clicks. One only counts if it ends on the control that it began on, so the page has to hold still
// until it's let go.

// The control that's being clicked, while the field keeps the focus.
var clicked: Element? = none

fn begin_click(event: PointerEvent) {
  @clicked = none
  if event.button != 0 or not is_typing() { return }
  target = pressed_element(event) else return

  // A field or a slider answers as it's pressed, and needs the focus then.
  if target.matches("input:not([type=checkbox])") { return }
  @clicked = target.closest("button, summary, label")
  if @clicked is not none { event.prevent_default() }
}

fn end_click() {
  control = @clicked.take() else return
  enter_number()
  control.focus(focus_visible: false, prevent_scroll: true)
}

// The number itself stops a play or a walk, before the click arrives. If the button said to stop
// when it was pressed, that click mustn't start it again.
pub view StartOrStop(is_running: Bool, children: view(), on.toggle, ...button) {
  var was_running = false

  <button
    on.pointerdown={@was_running = is_running}
    on.click={
      is_by_keyboard = event.click_count == 0
      if is_running or is_by_keyboard or not @was_running { on.toggle() }
    }
    ...
  >
    children()
  </button>
}
