import test_tabs { BrowserTab, open_tab }
import ./helpers/copies { copy_from }
import ./helpers/fields { enter, fields_of, joint_titles, limits_and_start, refusal }
import ./helpers/opening { open_with }
import ./helpers/reading { saved_texts, text }
import ./rules/samples { random_setup }

with test_tabs

fn ending(tab: BrowserTab, panel: Str) -> Text {
  "{text(tab, "{panel} .remark h3")} at {copy_from(tab, panel)}"
}

test "a minimum that's typed without its minus sign is refused, and leaves the maximum alone" {
  tab = open_tab("/")
  enter(tab, "Knee minimum", "140")
  expect limits_and_start(tab, "Knee") == "-140 0 -50"
  expect refusal(tab, fields_of("Knee"))
    == "Knee minimum can’t be above the knee’s maximum of 0°. Change that one first."
  expect tab.is_disabled("Undo") and tab.is_disabled("My leg")

  enter(tab, "Knee minimum", "-140")
  expect refusal(tab, fields_of("Knee")) == ""
  expect ending(tab, ".ccd") == "Landed in 13 steps at 28, 0, 48"
  expect ending(tab, ".dls") == "Landed in 9 steps at 54, -40, 37"
}

test "a maximum that's below the minimum is refused when its field is left" {
  tab = open_tab("/")
  tab.type("Hip maximum", "-61")
  tab.focus("Forward")
  expect limits_and_start(tab, "Hip") == "-60 90 -10"
  expect refusal(tab, fields_of("Hip"))
    == "Hip maximum can’t be below the hip’s minimum of -60°. Change that one first."

  tab.reload()
  expect limits_and_start(tab, "Hip") == "-60 90 -10"
}

test "equal limits lock a joint, and a refusal after that isn't a step to undo" {
  tab = open_tab("/")
  enter(tab, "Knee minimum", "0")
  expect limits_and_start(tab, "Knee") == "0 0 0"
  expect ending(tab, ".ccd") == "Landed in 13 steps at 28, 0, 48"
  expect ending(tab, ".dls") == "Landed in 8 steps at 29, 0, 47"

  for (field, entry) in [("Knee minimum", "1"), ("Knee maximum", "-1")] {
    enter(tab, field, entry)
    expect limits_and_start(tab, "Knee") == "0 0 0"
      and refusal(tab, fields_of("Knee")).starts_with("{field} can’t be")
  }

  tab.click("Undo")
  expect limits_and_start(tab, "Knee") == "-140 0 -50" and tab.is_disabled("Undo")
}

test "a range that's beyond the old one is entered from its far end" {
  tab = open_tab("/")
  enter(tab, "Knee maximum", "100")
  enter(tab, "Knee minimum", "10")
  expect limits_and_start(tab, "Knee") == "10 100 10" and refusal(tab, fields_of("Knee")) == ""
  expect ending(tab, ".ccd") == "Landed in 96 steps at 16, 43, -21"
  expect ending(tab, ".dls") == "Landed in 4 steps at 19, 20, 33"
}

test "the notice goes once the limit that it names has changed" {
  tab = open_tab("/")
  for button in ["Against the limits", "Undo"] {
    enter(tab, "Knee minimum", "140")
    expect refusal(tab, fields_of("Knee")) != ""
    tab.click(button)
    expect refusal(tab, fields_of("Knee")) == ""
  }
}

// What's in the fields, what's shown beside them, and what's saved.
fn snapshot(tab: BrowserTab) -> List<Text> {
  joint_titles.map(title => limits_and_start(tab, title)) + [text(tab, "main")] + saved_texts(tab)
}

test "any limit that crosses the other changes nothing, and the notice names the one in its way" {
  set_time_limit(120s)
  (seed, last_key) = each((2, "enter"), (5, "enter"), (8, "tab"), (11, "tab"))
  given = random_setup(seed)
  tab = open_with(given)

  // This leaves a kept leg, one change to undo and one to redo, and the attempts at their start.
  for length in ["71", "72"] { enter(tab, "Hip segment length", length) }
  tab.click("Undo")
  tab.press_in("Close-up", "r")
  before = snapshot(tab)

  for at, segment in given.start.segments {
    title = joint_titles[at]
    for (field, entry, obstacle) in [
      ("minimum", segment.high + 1, "maximum of {segment.high}°"),
      ("minimum", 180, "maximum of {segment.high}°"),
      ("maximum", segment.low - 1, "minimum of {segment.low}°"),
      ("maximum", -180, "minimum of {segment.low}°"),
    ] {
      // A limit that's at the end of the scale can't be crossed.
      if entry.abs() > 180 or segment.low <= entry <= segment.high { continue }
      tab.type("{title} {field}", "{entry}")
      tab.press(last_key)
      expect snapshot(tab) == before
      expect refusal(tab, fields_of(title)).contains("the {title.lower_ascii()}’s {obstacle}")
    }
  }

  tab.click("Redo")
  expect tab.value("Hip segment length") == "72.0"
  for _ in 0..2 { tab.click("Undo") }
  expect tab.value("Hip segment length") == "{given.start.segments[0].length}"
  expect tab.is_disabled("Undo")
}
