// The setups with a person's own legs, latest first. They're kept apart from the one on the bench,
// so that neither an example nor an edit of one can replace them.
import json { Json }
import ./examples { has_example_leg }
import ./setup { Setup }

pub data Shelf { setups: List<Setup> = [] }
pub Shelf is Json { is_saved = true }

// Follows a change of the setup on the bench. An edit takes the place of the setup that it was made
// to, but going to one that's on the shelf already only brings that to the front.
pub fn Shelf.after_change(self, from: Setup, to: Setup) -> Shelf {
  claim if has_example_leg(to) { result == self } else { result.setups.first() == to }

  // Nothing is lost but the setup that was being edited.
  claim every kept in @setups {
    result.setups.has(kept) or (kept == from and not @setups.has(to))
  }

  if has_example_leg(to) { return self }
  replaced = if @setups.has(to) { to } else { from }
  Shelf { setups: [to] + @setups.filter(kept => kept != replaced) }
}

// Begin at an example's leg, and make any run of changes. After each, the legs that had been left
// are all still there, in order and as they were.
pub proof fn changes_to_a_new_leg_lose_no_other(benches: [Setup], shelves: [Shelf], step: Size) {
  require step < benches.size, shelves.size == benches.size, has_example_leg(benches[0])
  require every change in 1..benches.size {
    shelves[change] == shelves[change - 1].after_change(benches[change - 1], benches[change])
  }

  spec added = shelves[step].setups.size - shelves[0].setups.size
  claim added >= (if has_example_leg(benches[step]) { 0 } else { 1 })
  claim every place, kept in shelves[0].setups { shelves[step].setups[added + place] == kept }

  if step > 0 { changes_to_a_new_leg_lose_no_other(benches, shelves, step - 1) }
}
