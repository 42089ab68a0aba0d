// Makes legs at random from so few lengths that they keep matching each other, and compares the
// kept ones with a plain model, which tells legs apart by when they were begun.
import json
import random
import test_tabs { BrowserTab, open_tab, role }
import ./helpers/fields { enter }
import ./rules/shelf { Shelf }

with test_tabs

type Act = hip | knee | example | my_leg | earlier_leg | undo | redo | reload

type Lengths { hip: Int = 90, knee: Int = 90 }

// `leg` is a place in the model's legs, or none for the example's.
type Bench { lengths: Lengths = Lengths {}, leg: Int? = none }

type Model {
  legs: List<Lengths> = [],
  bench: Bench = Bench {},
  undone: List<Bench> = [],
  done: List<Bench> = [],
}

fn Model.put(edit self, next: Bench) {
  if next.leg is some(leg) { @legs[leg] = next.lengths }
  @bench = next
}

fn Model.record(edit self, next: Bench) {
  if next.lengths == @bench.lengths { return }
  @done.push(@bench)
  @undone.clear()
  @put(next)
}

fn Model.change(edit self, lengths: Lengths) {
  if lengths == Lengths {} { return @record(Bench {}) }
  if @bench.leg is none { @legs.push(lengths) }
  @record(Bench { lengths, leg: @bench.leg else @legs.size - 1 })
}

// Whichever leg the page has opened has to be one that was made.
fn Model.follow_opening(edit self, tab: BrowserTab) {
  (hip, knee) = (tab.value("Hip segment length"), tab.value("Knee segment length"))
  leg = @legs.find_where(made => ("{made.hip}.0", "{made.knee}.0") == (hip, knee))
    else panic("that leg was never made")
  @record(Bench { lengths: @legs[leg], leg })
}

fn Model.act(edit self, act: Act, tab: BrowserTab) {
  match act {
    :hip => {
      hip = if @bench.lengths.hip == 90 { 100 } else { 90 }
      enter(tab, "Hip segment length", "{hip}")
      @change(Lengths { ..@bench.lengths, hip })
    }
    :knee => {
      knee = if @bench.lengths.knee == 90 { 70 } else { 90 }
      enter(tab, "Knee segment length", "{knee}")
      @change(Lengths { ..@bench.lengths, knee })
    }
    :example => {
      tab.click("An easy step")
      @record(Bench {})
    }
    :my_leg => if not @legs.is_empty() {
      tab.click("My leg")
      @follow_opening(tab)
    }
    :earlier_leg => if Set.of(@legs).size > 1 {
      tab.click("Earlier legs")
      tab.click(tab.texts(role(:menuitem))[Set.of(@legs).size - 2])
      @follow_opening(tab)
    }
    :undo => if @done.pop() is some(before) {
      tab.click("Undo")
      @undone.push(@bench)
      @put(before)
    }
    :redo => if @undone.pop() is some(after) {
      tab.click("Redo")
      @done.push(@bench)
      @put(after)
    }
    :reload => {
      tab.reload()
      (@done, @undone) = ([], [])
    }
  }
}

fn kept_lengths(tab: BrowserTab) -> Set<Lengths> {
  saved = tab.stored(:local, "shelf") else return Set<Lengths>()
  shelf = json.try_decode<Shelf>(saved) else panic("the shelf can't be read")
  Set.of(shelf.setups.map(kept => Lengths {
    hip: kept.start.segments[0].length.units / 10,
    knee: kept.start.segments[1].length.units / 10,
  }))
}

fn play(acts: [Act]) {
  tab = open_tab("/")
  var model = Model {}
  for act in acts {
    model.act(act, tab)
    expect kept_lengths(tab) == Set.of(model.legs)
    expect tab.is_enabled("Earlier legs") == (Set.of(model.legs).size > 1)
  }
}

test "the kept legs are just those that were made, each as it was last left" {
  set_time_limit(120s)
  var source = random.new(each(0..8))
  likely: List<Act> = Act.all + [:hip, :knee, :example, :undo, :undo]
  play(List.filled_by(20, _ => likely[source.below(likely.size)]))
}

test "a leg stays kept when Undo or Redo makes the next one match it" {
  after_the_first: List<Act> = each(
    [:knee, :undo, :knee],
    [:undo, :redo, :knee],
    [:example, :undo, :knee],
    [:reload, :knee],
    [:knee, :earlier_leg, :undo, :undo, :knee],
  )
  play([Act.hip, :example, :hip] + after_the_first)
}
