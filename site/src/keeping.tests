// The legs that are kept under "My leg" and "Earlier legs".
import json
import random
import test_tabs { BrowserTab, open_tab, role }
import ./helpers/copies { copy_from }
import ./helpers/fields { enter, enter_zeros, kept_legs, leg_in_fields, settings }
import ./helpers/opening { open_mounted }
import ./rules/examples { Example }
import ./rules/shelf { Shelf }

with test_tabs

test "playing with an example doesn't lose the leg that was entered" {
  tab = open_tab("/")
  expect tab.is_disabled("My leg")
  enter(tab, "Knee segment length", "82.5")
  tab.click("Twitching")
  enter(tab, "Forward", "40")
  tab.reload()
  tab.click("My leg")
  expect tab.value("Knee segment length") == "82.5" and tab.value("Forward") == "130.0"
}

test "loosening an example's limit doesn't lose the leg that was entered" {
  tab = open_tab("/")
  enter(tab, "Knee segment length", "82.5")
  entered = leg_in_fields(tab)
  tab.click("Against the limits")
  enter(tab, "Knee maximum", "60")
  tab.reload()
  expect kept_legs(tab).has(entered)
}

test "every leg that's made and left for an example can be brought back, and no half-made one is" {
  set_time_limit(120s)
  var source = random.new(each(0..4)), left = List<Text>()
  tabs = [open_tab("/"), open_tab("/")]
  for round in 0..4 {
    tab = tabs[source.below(2)]
    tab.click(Example.all[source.below(Example.all.size)].title)
    match source.below(4) {
      0 => tab.click("Add a joint")
      1 => tab.click("Remove the ankle")
      2 => enter(tab, "Knee minimum", "-100")
      else => enter(tab, "Knee segment length", "70")
    }

    enter(tab, "Hip segment length", "{100 + round}")
    if source.below(2) == 0 {
      enter(tab, "Hip maximum", "45")
      tab.click("Undo")
    }

    left.push(leg_in_fields(tab))
    if source.below(2) == 0 { tab.reload() }
  }

  tabs[0].click("Twitching")
  tabs[0].reload()
  expect kept_legs(tabs[0]) == left.reversed()
}

test "a leg stays kept when the next one is the same for a while" {
  tab = open_tab("/")
  enter(tab, "Hip segment length", "100")
  tab.click("An easy step")
  enter(tab, "Hip segment length", "100")
  enter(tab, "Knee segment length", "70")
  expect kept_legs(tab)
    == ["100.0 -60 90 70.0 -140 0 45.0 -45 75", "100.0 -60 90 90.0 -140 0 45.0 -45 75"]
}

test "setting up a right leg keeps the left one" {
  tab = open_mounted()
  tab.click("An easy step")
  enter_zeros(tab, [90, 160, 90])
  for box in ["Ankle reversed", "Hip reversed"] { tab.click(box) }
  tab.reload()
  tab.click("My leg")
  expect copy_from(tab, ".dls") == "36, 120, 53"
  tab.click("Earlier legs")
  tab.click(role(:menuitem))
  expect copy_from(tab, ".dls") == "144, 120, 53"
}

test "going from one kept leg to another, and undoing that, keeps both" {
  tab = open_tab("/")
  tab.click("Remove the ankle")
  tab.click("Twitching")
  enter(tab, "Hip segment length", "70")
  both = kept_legs(tab)
  tab.click("Undo")
  expect both.size == 2 and kept_legs(tab) == both

  tab.click("Earlier legs")
  expect tab.texts(role(:menuitem))
    == ["70.0 mm (-30° to 90°), 90.0 mm (-140° to 40°), 45.0 mm (-45° to 45°)"]
}

test "kept legs that differ only in their servos can be told apart" {
  tab = open_mounted()
  for zero in ["80", "70"] {
    tab.click("An easy step")
    enter(tab, "Hip servo zero", zero)
  }

  tab.click("Earlier legs")
  offered = tab.texts(role(:menuitem))
  expect offered == [
    "90.0 mm (-60° to 90°, zero 80), 90.0 mm (-140° to 0°), 45.0 mm (-45° to 75°)",
    "90.0 mm (-60° to 90°, zero 90), 90.0 mm (-140° to 0°, zero 160), 45.0 mm (-45° to 75°, zero 90, reversed)",
  ]
  tab.click(offered[1])
  expect settings(tab) == "90, 160, 90 reversed"
}

// The rest make legs at random from so few lengths that they keep matching each other, and compare
// the kept ones with a plain model, which tells legs apart by when they were begun.

type Act = hip | knee | example | my_leg | earlier_leg | undo | redo | reload

type Lengths { hip: Int = 90, knee: Int = 90 }

// `leg` is a place in the model's legs, or none for the example's.
type Bench { lengths: Lengths = Lengths {}, leg: Int? = none }

type Model {
  legs: List<Lengths> = [],
  bench: Bench = Bench {},
  undone: List<Bench> = [],
  done: List<Bench> = [],
}

fn Model.put(edit self, next: Bench) {
  if next.leg is some(leg) { @legs[leg] = next.lengths }
  @bench = next
}

fn Model.record(edit self, next: Bench) {
  if next.lengths == @bench.lengths { return }
  @done.push(@bench)
  @undone.clear()
  @put(next)
}

fn Model.change(edit self, lengths: Lengths) {
  if lengths == Lengths {} { return @record(Bench {}) }
  if @bench.leg is none { @legs.push(lengths) }
  @record(Bench { lengths, leg: @bench.leg else @legs.size - 1 })
}

// Whichever leg the page has opened has to be one that was made.
fn Model.follow_opening(edit self, tab: BrowserTab) {
  (hip, knee) = (tab.value("Hip segment length"), tab.value("Knee segment length"))
  leg = @legs.find_where(made => ("{made.hip}.0", "{made.knee}.0") == (hip, knee))
    else panic("that leg was never made")
  @record(Bench { lengths: @legs[leg], leg })
}

fn Model.act(edit self, act: Act, tab: BrowserTab) {
  match act {
    :hip => {
      hip = if @bench.lengths.hip == 90 { 100 } else { 90 }
      enter(tab, "Hip segment length", "{hip}")
      @change(Lengths { ..@bench.lengths, hip })
    }
    :knee => {
      knee = if @bench.lengths.knee == 90 { 70 } else { 90 }
      enter(tab, "Knee segment length", "{knee}")
      @change(Lengths { ..@bench.lengths, knee })
    }
    :example => {
      tab.click("An easy step")
      @record(Bench {})
    }
    :my_leg => if not @legs.is_empty() {
      tab.click("My leg")
      @follow_opening(tab)
    }
    :earlier_leg => if Set.of(@legs).size > 1 {
      tab.click("Earlier legs")
      tab.click(tab.texts(role(:menuitem))[Set.of(@legs).size - 2])
      @follow_opening(tab)
    }
    :undo => if @done.pop() is some(before) {
      tab.click("Undo")
      @undone.push(@bench)
      @put(before)
    }
    :redo => if @undone.pop() is some(after) {
      tab.click("Redo")
      @done.push(@bench)
      @put(after)
    }
    :reload => {
      tab.reload()
      (@done, @undone) = ([], [])
    }
  }
}

fn kept_lengths(tab: BrowserTab) -> Set<Lengths> {
  saved = tab.stored(:local, "shelf") else return Set<Lengths>()
  shelf = json.try_decode<Shelf>(saved) else panic("the shelf can't be read")
  Set.of(shelf.setups.map(kept => Lengths {
    hip: kept.segments[0].length.units / 10,
    knee: kept.segments[1].length.units / 10,
  }))
}

fn play(acts: [Act]) {
  tab = open_tab("/")
  var model = Model {}
  for act in acts {
    model.act(act, tab)
    expect kept_lengths(tab) == Set.of(model.legs)
    expect tab.is_enabled("Earlier legs") == (Set.of(model.legs).size > 1)
  }
}

test "the kept legs are just those that were made, each as it was last left" {
  set_time_limit(120s)
  var source = random.new(each(0..8))
  likely: List<Act> = Act.all + [:hip, :knee, :example, :undo, :undo]
  play(List.filled_by(20, _ => likely[source.below(likely.size)]))
}

test "a leg stays kept when Undo or Redo makes the next one match it" {
  after_the_first: List<Act> = each(
    [:knee, :undo, :knee],
    [:undo, :redo, :knee],
    [:example, :undo, :knee],
    [:reload, :knee],
    [:knee, :earlier_leg, :undo, :undo, :knee],
  )
  play([Act.hip, :example, :hip] + after_the_first)
}
