// The setups with a person's own legs, latest first. They're kept apart from the one on the bench,
// so that neither an example nor an edit of one can replace them. Two that match are still two
// legs, since one of them may be on its way to being something else.
import json { Json }
import ./examples { has_example_leg }
import ./setup { Setup }

pub data Shelf { setups: List<Setup> = [] }
pub Shelf is Json { is_saved = true }

// Follows an edit of the setup on the bench. If that was a kept leg, it's the first, and the edit
// takes its place. An edit of an example's leg begins a new one.
pub fn Shelf.after_change(self, from: Setup, to: Setup) -> Shelf {
  claim if has_example_leg(to) { result == self } else { result.setups.first() == to }

  // Nothing is lost but the setup that was being edited.
  claim every place, kept in @setups { result.setups.has(kept) or (place == 0 and kept == from) }

  if has_example_leg(to) { return self }
  was_kept = not has_example_leg(from) and @setups.first() == from
  Shelf { setups: [to] + @setups[(if was_kept { 1 } else { 0 })..] }
}

// Follows the bench to an example, or back to a kept leg, which only comes to the front.
pub fn Shelf.after_opening(self, opened: Setup) -> Shelf {
  claim if has_example_leg(opened) { result == self } else { result.setups.first() == opened }
  claim if @setups.has(opened) { is_permutation(result.setups, @setups) }
  claim every kept in @setups { result.setups.has(kept) }

  if has_example_leg(opened) { return self }
  var setups = copy @setups
  if setups.find(opened) is some(place) { _ = setups.remove(place) }
  setups.insert(0, opened)
  Shelf { setups }
}

// The legs to offer. Those that are just the same are listed once.
pub fn Shelf.listed(self) -> List<Setup> {
  claim every kept in @setups { result.has(kept) }
  claim result.first() == @setups.first()

  var found = List<Setup>()
  for kept in @setups {
    if not found.has(kept) { found.push(kept) }
  }

  found
}

// Begin at an example's leg, and make any run of changes. After each, the legs that had been left
// are all still there, in order and as they were.
pub proof fn changes_to_a_new_leg_lose_no_other(benches: [Setup], shelves: [Shelf], step: Size) {
  require step < benches.size, shelves.size == benches.size, has_example_leg(benches[0])
  require every change in 1..benches.size {
    shelves[change - 1].after_change(benches[change - 1], benches[change]) returns _
      and shelves[change] == shelves[change - 1].after_change(benches[change - 1], benches[change])
  }

  spec added = shelves[step].setups.size - shelves[0].setups.size
  claim added >= (if has_example_leg(benches[step]) { 0 } else { 1 })
  claim every place, kept in shelves[0].setups { shelves[step].setups[added + place] == kept }

  if step > 0 {
    changes_to_a_new_leg_lose_no_other(benches, shelves, step - 1)
  }
}
