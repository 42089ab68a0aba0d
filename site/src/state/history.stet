// Undo and Redo. Every change that this tab saves goes through here.
import extra/undo { History }
import ../rules/examples { has_example_leg }
import ../rules/setup { Setup }
import ./bench
import ./saving

// Opening an example or a kept leg begins a visit. Two legs may match, so it's only by their visits
// that Undo can tell taking back an edit from going back to another leg.
type Version { setup: Setup, visit: Int }

var visit = 0
live version = Version { setup: saving.settled, visit: @visit }
var versions = History<Version>.new()

pub live can_undo = @versions.can_undo()
pub live can_redo = @versions.can_redo()

pub fn record_change(next: Setup) {
  @versions.record(@version)
  saving.save_change(next)
}

pub fn record_opening(next: Setup) {
  @versions.record(@version)
  saving.save_opening(next)
  @visit += 1
}

pub fn undo_change() {
  var restored = copy @version
  if @versions.undo(edit restored) { restore(restored) }
}

pub fn redo_change() {
  var restored = copy @version
  if @versions.redo(edit restored) { restore(restored) }
}

fn restore(restored: Version) {
  bench.make_way()
  if is_edit_of_kept_leg(restored) {
    saving.save_change(restored.setup)
  } else {
    saving.save_opening(restored.setup)
  }

  @visit = restored.visit
}

// Whether a version is the kept leg that's on the bench, before or after an edit. If the bench has
// an example's leg, there's no kept one to edit. Any that it was made from is still on the shelf,
// so that one is opened again, and no second one is begun.
fn is_edit_of_kept_leg(restored: Version) -> Bool {
  restored.visit == @visit and not has_example_leg(saving.settled)
}

// An Undo here would erase the other tab's work.
pub fn follow_other_tab() {
  bench.make_way()
  @versions.clear()
}
