// Entries that are refused, and their notices.
import test_tabs { BoundingBox, BrowserTab, css, open_tab, role, wait }
import ./helpers/copies { copy_from, ending }
import ./helpers/fields {
  enter, fields_of, joint_titles, limits_and_start, refusal, settings, unfold_servos,
}
import ./helpers/opening { open_for, open_mounted, open_unfolded, open_with }
import ./helpers/pointers { Pointer, press }
import ./helpers/reading { rounded_places, saved_texts, text }
import ./rules/point { Point }
import ./rules/samples { random_setup }

with test_tabs

test "an entry that makes no sense leaves the leg as it was" {
  tab = open_tab("/")
  before = rounded_places(tab, ".dls .bones")
  for entry in ["", "0", "-40", "1001"] { enter(tab, "Hip segment length", entry) }
  for entry in ["181", "2.5"] { enter(tab, "Hip maximum", entry) }
  enter(tab, "Tolerance", "0")
  expect tab.is_visible("Tolerance has to be from 0.1 to 50.0 mm.")
  enter(tab, "Damping λ", "0")
  tab.focus("Forward")
  expect rounded_places(tab, ".dls .bones") == before
  expect tab.value("Hip segment length") == "90.0" and tab.value("Damping λ") == "30"
  expect tab.is_visible("Damping λ has to be a whole number from 1 to 1000.")
}

test "a minimum that's typed without its minus sign is refused, and leaves the maximum alone" {
  tab = open_tab("/")
  enter(tab, "Knee minimum", "140")
  expect limits_and_start(tab, "Knee") == "-140 0 -50"
  expect refusal(tab, fields_of("Knee"))
    == "Knee minimum can’t be above the knee’s maximum of 0°. Change that one first."
  expect tab.is_disabled("Undo") and tab.is_disabled("My leg")

  enter(tab, "Knee minimum", "-140")
  expect refusal(tab, fields_of("Knee")) == ""
  expect ending(tab, ".ccd") == "Landed in 13 steps at 28, 0, 48"
  expect ending(tab, ".dls") == "Landed in 9 steps at 54, -40, 37"
}

test "a maximum that's below the minimum is refused when its field is left" {
  tab = open_tab("/")
  tab.type("Hip maximum", "-61")
  tab.focus("Forward")
  expect limits_and_start(tab, "Hip") == "-60 90 -10"
  expect refusal(tab, fields_of("Hip"))
    == "Hip maximum can’t be below the hip’s minimum of -60°. Change that one first."

  tab.reload()
  expect limits_and_start(tab, "Hip") == "-60 90 -10"
}

test "equal limits lock a joint, and a refusal after that isn't a step to undo" {
  tab = open_tab("/")
  enter(tab, "Knee minimum", "0")
  expect limits_and_start(tab, "Knee") == "0 0 0"
  expect ending(tab, ".ccd") == "Landed in 13 steps at 28, 0, 48"
  expect ending(tab, ".dls") == "Landed in 8 steps at 29, 0, 47"

  for (field, entry) in [("Knee minimum", "1"), ("Knee maximum", "-1")] {
    enter(tab, field, entry)
    expect limits_and_start(tab, "Knee") == "0 0 0"
      and refusal(tab, fields_of("Knee")).starts_with("{field} can’t be")
  }

  tab.click("Undo")
  expect limits_and_start(tab, "Knee") == "-140 0 -50" and tab.is_disabled("Undo")
}

test "the notice goes once the limit that it names has changed" {
  tab = open_tab("/")
  for button in ["Against the limits", "Undo"] {
    enter(tab, "Knee minimum", "140")
    expect refusal(tab, fields_of("Knee")) != ""
    tab.click(button)
    expect refusal(tab, fields_of("Knee")) == ""
  }
}

// What's in the fields, what's shown beside them, and what's saved.
fn snapshot(tab: BrowserTab) -> List<Text> {
  joint_titles.map(title => limits_and_start(tab, title)) + [text(tab, "main")] + saved_texts(tab)
}

test "any limit that crosses the other changes nothing, and the notice names the one in its way" {
  set_time_limit(120s)
  (seed, last_key) = each((2, "enter"), (5, "enter"), (8, "tab"), (11, "tab"))
  given = random_setup(seed)
  tab = open_with(given)

  // This leaves a kept leg, one change to undo and one to redo, and the attempts at their start.
  for length in ["71", "72"] { enter(tab, "Hip segment length", length) }
  tab.click("Undo")
  tab.press_in("Close-up", "r")
  before = snapshot(tab)

  for at, segment in given.segments {
    title = joint_titles[at]
    for (field, entry, obstacle) in [
      ("minimum", segment.high + 1, "maximum of {segment.high}°"),
      ("minimum", 180, "maximum of {segment.high}°"),
      ("maximum", segment.low - 1, "minimum of {segment.low}°"),
      ("maximum", -180, "minimum of {segment.low}°"),
    ] {
      // A limit that's at the end of the scale can't be crossed.
      if entry.abs() > 180 or segment.low <= entry <= segment.high { continue }
      tab.type("{title} {field}", "{entry}")
      tab.press(last_key)
      expect snapshot(tab) == before
      expect refusal(tab, fields_of(title)).contains("the {title.lower_ascii()}’s {obstacle}")
    }
  }

  tab.click("Redo")
  expect tab.value("Hip segment length") == "72.0"
  for _ in 0..2 { tab.click("Undo") }
  expect tab.value("Hip segment length") == "{given.segments[0].length}"
  expect tab.is_disabled("Undo")
}

// All that's saved, and whether there's anything to undo.
fn saved(tab: BrowserTab) -> (List<Text>, Bool) { (saved_texts(tab), tab.is_enabled("Undo")) }

test "a limit that leaves the servo no angle is refused" {
  tab = open_unfolded()
  enter(tab, "Hip servo zero", "180")
  enter(tab, "Knee servo zero", "0")
  expect text(tab, ".panel .badge") == "Stalled | Stalled"
  expect text(tab, ".reach h2") == "The target is out of reach"

  before = saved(tab)
  enter(tab, "Knee maximum", "-10")
  expect limits_and_start(tab, "Knee") == "-140 0 0" and saved(tab) == before
  expect refusal(tab, ".joint")
    == "Knee maximum can’t be -10°. The servo would only turn from 0° to 180°, and none of that would be within the limits."

  enter(tab, "Hip minimum", "1")
  expect tab.value("Hip minimum") == "-60" and saved(tab) == before
  expect refusal(tab, ".joint")
    .starts_with("Hip minimum can’t be 1°. The servo would only turn from -180° to 0°,")

  // The notice is stale once that zero has gone.
  for _ in 0..2 { tab.click("Undo") }
  expect tab.count(css(".editor [role=alert]")) == 0 and tab.is_disabled("Undo")
}

test "a zero or a reversal that leaves a joint no angle is refused" {
  tab = open_unfolded()
  enter(tab, "Knee maximum", "-10")
  before = saved(tab)
  enter(tab, "Knee servo zero", "0")
  expect settings(tab) == "blank, blank, blank" and saved(tab) == before
  expect refusal(tab, ".mounting").starts_with("Knee servo zero can’t be 0.")

  tab.click("Knee reversed")
  enter(tab, "Knee servo zero", "0")
  expect copy_from(tab, ".dls") == "54, 40, 37"

  reversed = saved(tab)
  tab.click("Knee reversed")
  expect settings(tab) == "blank, 0 reversed, blank" and saved(tab) == reversed
  expect refusal(tab, ".mounting").starts_with("Knee reversed can’t be cleared.")
}

test "a zero that isn't a whole number from 0 to 180 is refused, and isn't a step to undo" {
  tab = open_mounted()
  for entry in ["181", "-1", "90.5", "9-", "e", "ninety", "1e2", "99999999999999999999"] {
    enter(tab, "Hip servo zero", entry)
    expect refusal(tab, ".mounting")
      == "Hip servo zero has to be a whole number from 0 to 180, or blank."
    expect settings(tab) == "90, 160, 90 reversed"
  }

  tab.click("Undo")
  expect settings(tab) == "90, 160, 90"
}

test "Undo after refused zeros takes back the change before them" {
  tab = open_mounted()
  for entry in ["181", "-1", "90.5"] { enter(tab, "Hip servo zero", entry) }
  tab.click("Undo")
  expect copy_from(tab, ".dls") == "144, 120, 127"
}

test "a zero that's refused as the servos are folded away still gets its notice" {
  tab = open_mounted()
  tab.type("Knee servo zero", "200")
  tab.click("Servos")
  expect not tab.is_visible("Hip servo zero")
  expect tab.texts(role(:alert))
    .has("Knee servo zero has to be a whole number from 0 to 180, or blank.")
  expect settings(tab) == "90, 160, 90 reversed"
}

test "a press on a refusal's notice puts it away, and works no control that it hides" {
  set_time_limit(120s)
  pointer = each(Pointer.all)
  tab = open_for(pointer, 960, 2400)
  unfold_servos(tab)
  before = tab.screen()
  for (field, hidden) in [
    ("Hip servo zero", css(".mounting:nth-of-type(2) .reversed")),
    ("Knee maximum", "Knee starts at"),
    ("Tolerance", "Add a foothold"),
  ] {
    enter(tab, field, "999")
    (refused, control) = (tab.bounding_box(css(".editor [role=alert]")), tab.bounding_box(hidden))
    (x, y) = (control.x + 8.0, max(control.y, refused.y) + 4.0)
    expect refused.overlaps(BoundingBox { x, y, width: 1.0, height: 1.0 })
    press(tab, pointer, css(".page"), at: Point { x, y })
    expect tab.screen() == before
  }
}

test "a notice goes by itself after six seconds" {
  tab = open_tab("/")
  enter(tab, "Knee minimum", "140")
  wait(5s)
  expect refusal(tab, fields_of("Knee")).starts_with("Knee minimum can’t be")
  wait(2s)
  expect refusal(tab, fields_of("Knee")) == "" and tab.is_disabled("Undo")
}
