// Makes random changes to a stride, and compares the table with a plain model that's written from
// README.md's rules for a stride. The model takes only a single attempt from the code.
import random
import test_tabs { BrowserTab, css }
import ./helpers/auditing { audit, miss_of, numbers_no_servo_takes }
import ./helpers/fields { enter, joint_titles, select, selected, unfold_servos }
import ./helpers/opening { open_stride }
import ./rules/attempt { Attempt }
import ./rules/examples { Example }
import ./rules/leg { Leg, Mm, Segment }
import ./rules/methods { Method }
import ./rules/samples
import ./rules/target { Target }

with test_tabs

type Change = add | remove | move | bend | follow_on | limit | servo | undo | reload

type Foothold { forward: Int, down: Int, own: List<Int>? = none }

// It starts as the example's stride.
type Plan {
  segments: List<Segment> = Example.stride.setup().segments,
  footholds: List<Foothold> = [
    Foothold { forward: 60, down: 190, own: [-10, -50, 30] },
    Foothold { forward: 0, down: 190 },
    Foothold { forward: -60, down: 190 },
    Foothold { forward: 0, down: 160 },
  ],
}

fn Foothold.aim(self) -> Target {
  Target { forward: Mm.units(@forward * 10), down: Mm.units(@down * 10), tolerance: 2.0 }
}

fn Plan.rows(self, method: Method) -> List<List<Int>> {
  as_if_typed = List.filled_by(3, joint => Segment {
    length: @segments[joint].length,
    low: @range(joint).0,
    high: @range(joint).1,
  })

  var rows = List<List<Int>>()
  for at, foothold in @footholds {
    start = Leg.from_degrees(as_if_typed, foothold.own else rows[at - 1])
    end = Attempt(method, start, foothold.aim(), 30).end
    rows.push(end.ticks.map(ticks => (ticks + 500).floor_div(1000)))
  }

  rows
}

fn Plan.range(self, joint: Int) -> (Int, Int) {
  Segment { low, high, servo_zero, is_reversed, .. } = @segments[joint]
  angles = samples.usable_angles(low, high, servo_zero, is_reversed)
  (angles[0], angles[angles.size - 1])
}

fn Plan.move_starts_into_range(edit self, joint: Int) {
  (lowest, highest) = @range(joint)
  for edit foothold in @footholds {
    if edit foothold.own is some(pose) { pose[joint] = pose[joint].clamp(lowest, highest) }
  }
}

// Makes a change at a foothold, in both the page and the model.
fn Plan.make(edit self, change: Change, at: Int, tab: BrowserTab, edit source: random.Rng) {
  match change {
    :add => {
      tab.click("Add a foothold")
      @footholds.insert(at + 1, Foothold { ..@footholds[at], own: none })
    }
    :remove => {
      tab.click("Remove this foothold")
      gone = @footholds.remove(at)
      if @footholds[0].own is none { @footholds[0].own = gone.own }
    }
    :move => {
      (@footholds[at].forward, @footholds[at].down) =
        (source.below(240) - 120, 120 + source.below(110))
      enter(tab, "Forward", "{@footholds[at].forward}")
      enter(tab, "Down", "{@footholds[at].down}")
    }
    :bend => {
      var pose = @footholds[at].own else @rows(:dls)[at - 1]
      (lowest, highest) = @range(0)
      pose[0] = (pose[0] + (if pose[0] > 0 { -25 } else { 25 })).clamp(lowest, highest)
      tab.type("Hip starts at", "{pose[0]}")
      @footholds[at].own = pose
    }
    :follow_on => for later in 1..@footholds.size {
      select(tab, later + 1)
      if @footholds[later].own.take() is not none { return tab.click("Follow on") }
    }
    :limit => {
      low = -20 - source.below(60)
      enter(tab, "Knee minimum", "{low}")
      @segments[1].low = low
      @move_starts_into_range(1)
    }
    :servo => {
      (joint, zero) = (source.below(3), source.below(181))
      title = joint_titles[joint]
      unfold_servos(tab)
      enter(tab, "{title} servo zero", "{zero}")
      @segments[joint].servo_zero = zero
      @move_starts_into_range(joint)
      if source.below(2) == 0 {
        tab.click("{title} reversed")
        @segments[joint].is_reversed = true
        @move_starts_into_range(joint)
      }
    }
    :undo => for button in ["Remove this foothold", "Undo"] { tab.click(button) }
    :reload => tab.reload()
  }
}

fn lines_for(segments: [Segment], rows: [List<Int>]) -> List<Text> {
  rows.map(
    row => List
      .filled_by(3, joint => match segments[joint].servo_zero {
        none => "{row[joint]}"
        some(zero) if segments[joint].is_reversed => "{zero - row[joint]}"
        some(zero) => "{zero + row[joint]}"
      })
      .join(", ")
  )
}

fn Plan.expect_in_table(self, tab: BrowserTab) {
  expect tab.texts(css(".stride .place")).map(place => place.cut(' ').1 else "").join(" ")
    == @footholds.map(foothold => "({foothold.forward}, {foothold.down})").join(" ")
  expect tab.texts(css(".stride .origin")).map(said => said == "Its own")
    == @footholds.map(foothold => foothold.own is not none)

  for method in Method.all {
    rows = @rows(method)
    lines = rows.map(row => row.map(angle => "{angle}").join(", "))
    expect tab.texts(css(".by-{method.name} .angles")) == lines

    (badges, turns) =
      (tab.texts(css(".by-{method.name} .badge")), tab.texts(css(".by-{method.name} .turn")))
    var do_all_land = true
    for at, row in rows {
      lands = miss_of(@segments, row, @footholds[at].aim()) <= 2.0
      expect (badges[at] == "Landed") == lands
      do_all_land = do_all_land and lands

      before = rows[if at == 0 { rows.size - 1 } else { at - 1 }]
      sizes = List.filled_by(3, joint => (row[joint] - before[joint]).abs())
      largest = sizes.max() else 0
      expect turns[at]
        == "Turn: {joint_titles[sizes.find(largest) else 0].lower_ascii()} {largest}°"
    }

    tab.click(css(".summary.{method.name} button"))
    sent = lines_for(@segments, rows)
    expect tab.copied() == sent.join("\n")
    expect sent.all(line => numbers_no_servo_takes(@segments, line).is_empty())
    expect tab.texts(css(".toast"))[0].contains("They all land.") == do_all_land
  }
}

test "each change to a stride gives the table, the copies and the verdicts that the model does" {
  set_time_limit(120s)
  var source = random.new(each(0..4)), model = Plan {}, changes: List<Change> = Change.all
  source.shuffle(edit changes)
  tab = open_stride()
  for change in [Change.bend, :move] + changes {
    at = source.below(model.footholds.size)
    select(tab, at + 1)
    model.make(change, at, tab, edit source)
    model.expect_in_table(tab)
  }

  audit(tab, model.segments, model.footholds[selected(tab) - 1].aim())
}
