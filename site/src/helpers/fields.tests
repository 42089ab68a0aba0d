// Fills in the fields, and reads them back.
import test_tabs { BrowserTab, css, role }
import ./reading { number, text }

pub const joint_titles: List<Text> = ["Hip", "Knee", "Ankle", "Toe"]

// The titles of the joints that the leg has now.
pub fn joints(tab: BrowserTab) -> List<Text> { joint_titles[..tab.count(css(".editor .joint"))] }

pub fn enter(tab: BrowserTab, field: Str, entry: Str) {
  tab.type(field, entry)
  tab.press("enter")
}

pub fn enter_every_limit(tab: BrowserTab, minimum: Int, maximum: Int) {
  for joint in joints(tab) {
    enter(tab, "{joint} minimum", "{minimum}")
    enter(tab, "{joint} maximum", "{maximum}")
  }
}

// A joint's minimum, maximum and starting angle, as in "-140 0 -50".
pub fn limits_and_start(tab: BrowserTab, joint: Str) -> Text {
  ["minimum", "maximum", "starts at"].map(field => tab.value("{joint} {field}")).join(" ")
}

pub fn sliders(tab: BrowserTab) -> List<Int> {
  joints(tab).map(joint => tab.value("{joint} starts at").to_int() else panic("it isn't whole"))
}

// The notice of a refused entry that's in some part of the editor, or "" if there's none.
pub fn refusal(tab: BrowserTab, part: Str) -> Text { text(tab, "{part} [role=alert]") }

// The part that has a joint's length and limits.
pub fn fields_of(joint: Str) -> Text { ".joint[aria-label={joint}]" }

pub fn select(tab: BrowserTab, number: Int) { tab.type("Selected foothold", "Foothold {number}") }

pub fn selected(tab: BrowserTab) -> Int {
  (tab.value("Selected foothold").to_int() else panic("nothing is selected")) + 1
}

// What the fields say of each foothold, as in "60.0 190.0". It leaves the selection as it was.
pub fn foothold_fields(tab: BrowserTab) -> List<Text> {
  var found = List<Text>()
  was = selected(tab)
  for number in 1..=tab.count(css(".transport option")) {
    select(tab, number)
    found.push("{tab.value("Forward")} {tab.value("Down")}")
  }

  select(tab, was)
  found
}

pub fn unfold_servos(tab: BrowserTab) {
  if not tab.is_visible("Hip servo zero") { tab.click("Servos") }
}

// The zeros are hip first.
pub fn enter_zeros(tab: BrowserTab, zeros: [Int]) {
  unfold_servos(tab)
  for joint, zero in zeros { enter(tab, "{joint_titles[joint]} servo zero", "{zero}") }
}

// What the fields say of each joint, as in "90, blank, 90 reversed".
pub fn settings(tab: BrowserTab) -> Text {
  unfold_servos(tab)
  joint_titles[..tab.count(css(".mounting"))]
    .map(title => {
      zero = tab.value("{title} servo zero")
      direction = if tab.is_checked("{title} reversed") { " reversed" } else { "" }
      "{if zero.is_empty() { "blank" } else { zero }}{direction}"
    })
    .join(", ")
}

// A pixel is more than a millimeter.
pub fn is_target_near(tab: BrowserTab, x: F64, y: F64) -> Bool {
  number(tab.value("Forward")).is_near(x, 2.0) and number(tab.value("Down")).is_near(y, 2.0)
}

// The footholds that aren't where they were.
pub fn moved_footholds(tab: BrowserTab, before: [Text]) -> List<Int> {
  var found = List<Int>()
  for at, place in foothold_fields(tab) {
    if place != before[at] { found.push(at + 1) }
  }

  found
}

// The length and the limits of each joint, as the fields have them.
pub fn leg_in_fields(tab: BrowserTab) -> Text {
  joints(tab)
    .flat_map(
      joint => ["{joint} segment length", "{joint} minimum", "{joint} maximum"].map(
        field => tab.value(field)
      )
    )
    .join(" ")
}

// Brings back each leg that the page has kept.
pub fn kept_legs(tab: BrowserTab) -> List<Text> {
  tab.click("My leg")
  var legs: List<Text> = [leg_in_fields(tab)]
  if tab.is_disabled("Earlier legs") { return legs }

  tab.click("Earlier legs")
  offered = tab.texts(role(:menuitem))
  tab.press("escape")
  for item in offered {
    tab.click("Earlier legs")
    tab.click(item)
    legs.push(leg_in_fields(tab))
  }

  legs
}
