// A number that's typed without Enter, and the press that follows it. The number takes effect when
// its field loses the focus, which may move everything on the page.
import browser

const focused_field = "input:is([type=number], [inputmode=numeric]):focus"

// The control that's being clicked, while the field keeps the focus.
var clicked: Element? = none

// A drag calls this as it begins. A mouse would take the focus only after the press, when the entry
// would end the drag, and a finger wouldn't take it at all.
pub fn finish() {
  if document.query_selector(focused_field) is some(field) { field.blur() }
}

// A click only counts if it ends on the control that it began on, so the number waits for its end.
// A tap sends the same two events.
pub fn begin_click(event: PointerEvent) {
  @clicked = none
  if event.button != 0 or document.query_selector(focused_field) is none { return }
  target = browser.event_of(event.handle)?.target?.as<Element>() else return

  // A field or a slider answers as it's pressed, and needs the focus then.
  if target.matches("input:not([type=checkbox])") { return }
  @clicked = target.closest("button, summary, label")
  if @clicked is not none { event.prevent_default() }
}

// The browser has settled what was clicked by now, and tells that control after the number is in.
pub fn end_click() {
  control = @clicked.take() else return
  finish()
  control.focus(focus_visible: false, prevent_scroll: true)
}
