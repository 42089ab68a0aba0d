// The form in which a setup is saved. A browser may hold one from any version of the page, and an
// older page may be open in another tab, so this doesn't change when Setup does.
import json { Json }
import ./leg { Leg }
import ./methods { Damping }
import ./setup { Foothold, Setup, most_footholds }
import ./target { Target }

// The page first saved just one foothold, as `start` and `target`, so the rest are listed apart.
pub data SavedSetup { start: Leg, target: Target, damping: Damping, later: List<Foothold> = [] }
  where later.size < most_footholds and later.all(foothold => foothold.fits(start.segments))

pub SavedSetup is Json { is_saved = true }

pub fn SavedSetup.new(given: Setup) -> SavedSetup {
  claim result.opened() == given

  SavedSetup {
    start: given.first_start(),
    target: given.target_at(0),
    damping: given.damping,
    later: given.footholds[1..],
  }
}

pub fn SavedSetup.opened(self) -> Setup {
  first = Setup(@start, @target, @damping)
  Setup { ..first, footholds: first.footholds + @later }
}
