// What the page says and draws of the search.
import test_tabs { css, open_tab }
import ./helpers/fields { enter, enter_every_limit }
import ./helpers/pointers { hold }
import ./helpers/reading { places, rounded_places, text }
import ./rules/point { Point }

with test_tabs

test "a target that stalls both methods is shown to be within reach" {
  tab = open_tab("/")
  expect tab.count(css(".solution")) == 0
  for example in ["Against the limits", "Lost in rounding", "Straight knee"] {
    tab.click(example)
    expect text(tab, ".panel .badge") == "Stalled | Stalled"
    expect text(tab, ".reach h2") == "The target is within reach"
  }

  // These angles give the segments bearings of 13°, -32° and 37°.
  tab.click(css(".reach .copy"))
  expect tab.copied() == "13, -45, 69" and text(tab, ".reach b") == "13, -45, 69"
  expect rounded_places(tab, ".ccd .solution") == [(0, 0), (20, 88), (-27, 164), (0, 200)]

  tab.click("Start from this pose")
  expect text(tab, ".panel .badge") == "Landed | Landed" and tab.value("Knee starts at") == "-45"
}

test "a target that's out of reach gets the right reason" {
  tab = open_tab("/")
  tab.click("Twitching")
  expect text(tab, ".reach h2") == "The target is out of reach" and tab.count(css(".solution")) == 0
  expect text(tab, ".reach p")
    .ends_with("The leg is 225.0 mm long, and the target is 255.0 mm from the hip.")

  enter(tab, "Forward", "0")
  enter(tab, "Down", "-200")
  expect text(tab, ".reach p").ends_with("None of those poses comes within 2.0 mm of it.")
}

test "the old answer isn't shown for a target that's being dragged" {
  tab = open_tab("/")
  hold(tab, :mouse, css(".dls .stage"), at: Point { x: 5.0, y: 5.0 })
  expect text(tab, ".reach h2") == "Is it within reach?" and tab.count(css(".solution")) == 0
  tab.pointer_up()
  expect text(tab, ".reach h2") == "The target is out of reach"
}

test "the shaded region follows the leg that's entered" {
  tab = open_tab("/")
  tab.click("Remove the ankle")
  enter(tab, "Knee minimum", "-90")

  // A square knee leaves the foot 127 mm from the hip, and a straight one 180. A ring is 2 mm wide.
  radii = places(tab, ".dls .region", name: "d").map(place => place.length()).sorted()
  expect 127.0 < radii[0] < 131.0 and 176.0 < radii[radii.size - 1] < 180.0
}

test "a search that runs out of budget doesn't call the target out of reach" {
  set_time_limit(120s)
  tab = open_tab("/")
  tab.click("Add a joint")
  enter_every_limit(tab, -180, 180)

  // Folded flat, this leg brings its foot to 45 mm from the hip, which only just misses.
  enter(tab, "Hip segment length", "220")
  enter(tab, "Forward", "0")
  enter(tab, "Down", "42.9")
  expect text(tab, ".reach h2") == "Reach is undecided" and tab.count(css(".caveat")) == 2
  expect tab.texts(css(".detail")).all(detail => detail.contains(". Try "))
}

test "a target that a bent knee can't stretch to isn't said to be near enough" {
  tab = open_tab("/")

  // With its knee at -60°, this leg reaches only 201 mm.
  for (field, entry) in [("Knee maximum", "-60"), ("Forward", "0"), ("Down", "220")] {
    enter(tab, field, entry)
  }

  expect text(tab, ".reach h2") == "The target is out of reach"
  expect not text(tab, ".reach p").contains("isn’t too far")
}

test "whatever keeps a leg from a target within its length, the page says only what was proved" {
  // They're too far for the knee, too near, past the hip's limits, and between whole degrees.
  (forward, down) = each(("0", "220"), ("0", "5"), ("0", "-180"), ("0", "199"))
  tab = open_tab("/")
  for (field, entry) in [
    ("Knee maximum", "-60"),
    ("Tolerance", "0.1"),
    ("Forward", forward),
    ("Down", down),
  ] {
    enter(tab, field, entry)
  }

  expect text(tab, ".reach p")
    == "A separate search ruled out every whole-degree pose within the limits. None of those poses comes within 0.1 mm of it."
}

test "a leg whose knee is locked still has a shaded region" {
  tab = open_tab("/")
  for field in ["Knee minimum", "Knee maximum"] { enter(tab, field, "-40") }

  // The ankle alone moves the foot between 192.5 and 214.1 mm from the hip.
  radii = places(tab, ".dls .region", name: "d").map(place => place.length()).sorted()
  expect radii.size > 0
  expect radii[0].is_near(192.5, 2.5) and radii[radii.size - 1].is_near(214.1, 2.5)
}
