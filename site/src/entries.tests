// The edits are proved in rules/setup.stet, but not that each control makes the right one. So this
// makes random entries, in two tabs by turns, and compares every field with a plain model.
import random
import test_tabs { BrowserTab, css, open_tab }
import ./helpers/auditing { audit }
import ./helpers/fields { enter, joint_titles, settings, unfold_servos }
import ./helpers/reading { text }
import ./rules/leg { Mm, Segment }
import ./rules/samples
import ./rules/target { Target }

with test_tabs

type Entry =
  | length
  | minimum
  | maximum
  | start
  | servo_zero
  | reverse
  | add_joint
  | remove_joint
  | forward
  | down
  | tolerance
  | nudge
  | damping
  | take_offer
  | reload

type Joint {
  length: Mm,
  low: Int,
  high: Int,
  start: Int,
  zero: leg.ServoNumber? = none,
  is_reversed: Bool = false,
}

// It starts as the first example.
type Model {
  joints: List<Joint> = [
    Joint { length: 90.0, low: -60, high: 90, start: -10 },
    Joint { length: 90.0, low: -140, high: 0, start: -50 },
    Joint { length: 45.0, low: -45, high: 75, start: 30 },
  ],
  aim: Target = Target { forward: 130.0, down: 170.0, tolerance: 2.0 },
  damping: Int = 30,
}

fn Joint.range(self) -> List<Int> { samples.usable_angles(@low, @high, @zero, @is_reversed) }

// A change that leaves no angle is refused, and any other moves the start inside the range.
fn Model.change_joint(edit self, at: Int, changed: Joint) {
  start = changed.range().min_by(angle => (angle - changed.start).abs()) else return
  @joints[at] = Joint { ..changed, start }
}

// Makes an entry in both the page and the model.
fn Model.make(edit self, entry: Entry, tab: BrowserTab, edit source: random.Rng) {
  at = source.below(@joints.size)
  (angle, distance) = (source.below(361) - 180, Mm.units(50 + source.below(1500)))
  match entry {
    :length => {
      enter(tab, "{joint_titles[at]} segment length", "{distance}")
      @joints[at].length = distance
    }
    :minimum => {
      enter(tab, "{joint_titles[at]} minimum", "{angle}")
      @change_joint(at, Joint { ..@joints[at], low: angle })
    }
    :maximum => {
      enter(tab, "{joint_titles[at]} maximum", "{angle}")
      @change_joint(at, Joint { ..@joints[at], high: angle })
    }
    :start => {
      edit joint = @joints[at]
      joint.start = joint.range()[source.below(joint.range().size)]
      tab.type("{joint_titles[at]} starts at", "{joint.start}")
    }
    :servo_zero => {
      unfold_servos(tab)
      enter(tab, "{joint_titles[at]} servo zero", "{angle.abs()}")
      @change_joint(at, Joint { ..@joints[at], zero: angle.abs() })
    }
    :reverse => {
      // It only shows on a joint that has a zero.
      chosen = @joints.find_where(joint => joint.zero is not none) else at
      unfold_servos(tab)
      tab.click("{joint_titles[chosen]} reversed")
      @change_joint(chosen, Joint {
        ..@joints[chosen],
        is_reversed: not @joints[chosen].is_reversed,
      })
    }
    :add_joint => {
      tab.click("Add a joint")
      @joints.push(Joint { length: 40.0, low: -60, high: 60, start: 0 })
    }
    :remove_joint => {
      _ = @joints.pop()
      tab.click("Remove the {joint_titles[@joints.size].lower_ascii()}")
    }
    :forward => {
      enter(tab, "Forward", "{distance}")
      @aim.forward = distance
    }
    :down => {
      enter(tab, "Down", "{distance}")
      @aim.down = distance
    }
    :tolerance => {
      @aim.tolerance = Mm.units(1 + source.below(500))
      enter(tab, "Tolerance", "{@aim.tolerance}")
    }
    :nudge => {
      tab.press_in(css(".dls .aim"), "right")
      @aim.forward += 1.0
    }
    :damping => {
      @damping = 1 + source.below(100)
      enter(tab, "Damping λ", "{@damping}")
    }
    :take_offer => if tab.is_visible("Start from this pose") {
      for joint, offered in text(tab, ".reach b").split_text(", ") {
        @joints[joint].start = offered.to_int() else panic("{offered} isn't an angle")
      }

      tab.click("Start from this pose")
      expect text(tab, ".panel .badge") == "Landed | Landed"
    }
    :reload => tab.reload()
  }
}

fn Joint.settings(self) -> Text {
  zero = if @zero is some(number) { "{number}" } else { "blank" }
  if @is_reversed { "{zero} reversed" } else { zero }
}

fn Model.expect_in_fields(self, tab: BrowserTab) {
  expect tab.count(css(".editor .joint")) == @joints.size
  for at, joint in @joints {
    fields = ["segment length", "minimum", "maximum", "starts at"]
    expect fields.map(field => tab.value("{joint_titles[at]} {field}")).join(" ")
      == "{joint.length} {joint.low} {joint.high} {joint.start}"
  }

  expect settings(tab) == @joints.map(joint => joint.settings()).join(", ")
  expect ["Forward", "Down", "Tolerance", "Damping λ"].map(field => tab.value(field)).join(" ")
    == "{@aim.forward} {@aim.down} {@aim.tolerance} {@damping}"
}

fn Model.segments(self) -> List<Segment> {
  @joints.map(joint => Segment {
    length: joint.length,
    low: joint.low,
    high: joint.high,
    servo_zero: joint.zero,
    is_reversed: joint.is_reversed,
  })
}

test "each entry changes just what it names, whatever came before it and in either tab" {
  set_time_limit(120s)
  var source = random.new(each(0..6)), model = Model {}, entries: List<Entry> = Entry.all
  source.shuffle(edit entries)

  tabs = [open_tab("/"), open_tab("/")]
  for turn, entry in entries {
    tab = tabs[turn % 2]
    model.make(entry, tab, edit source)
    for either in tabs { model.expect_in_fields(either) }

    audit(tab, model.segments(), model.aim)
  }
}
