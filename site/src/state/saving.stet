// What the browser saves: the setup, and the shelf of kept legs. Every tab shares them.
import storage
import ../rules/examples { Example }
import ../rules/setup { Setup }
import ../rules/shelf { Shelf }
import ./history

const first_setup = Example.easy_step.setup()

live setup_slot = storage.slot("setup", first_setup, on.outside_change: history.follow_other_tab())

// The setup as its last finished change left it.
pub live settled = @setup_slot.value

// Before there was a shelf, the page kept a single leg. That's only read, to begin a shelf with.
live single_leg_slot = storage.slot("own-setup", first_setup)
live first_shelf = Shelf { setups: if @single_leg_slot.found is some(only) { [only] } else { [] } }
live shelf_slot = storage.slot("shelf", @first_shelf)

// The first is "My leg", and the rest are "Earlier legs".
pub live kept_legs = @shelf_slot.value.listed()

// Saves an edit of the settled setup. If that's a kept leg, the edit takes its place on the shelf.
pub fn save_change(next: Setup) {
  previous = @settled
  @shelf_slot.change(it => it = it.after_change(previous, next))
  @setup_slot.set(next)
}

// Saves a move to an example or a kept leg, which replaces nothing on the shelf.
pub fn save_opening(next: Setup) {
  @shelf_slot.change(it => it = it.after_opening(next))
  @setup_slot.set(next)
}
