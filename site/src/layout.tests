// What's in sight, and what holds still, in windows of each size.
import test_tabs { BrowserTab, css, open_tab, wait }
import ./helpers/fields { enter, enter_every_limit, joints, select }
import ./helpers/opening { open_for, open_with }
import ./helpers/reading { attribute, rounded_places, text }
import ./rules/examples { Example }
import ./rules/samples { random_setup, random_stride }

with test_tabs

const laptop_width = 1366
const laptop_height = 768

// There are this many matches, and each is wholly inside a laptop's window.
fn expect_in_sight(tab: BrowserTab, selector: Str, count: Int) {
  boxes = tab.bounding_boxes(css(selector))
  expect boxes.size == count
  for box in boxes {
    expect 0.0 <= box.x and box.x + box.width <= F64(laptop_width)
    expect 0.0 <= box.y and box.y + box.height <= F64(laptop_height)
  }
}

fn expect_answer_in_sight(tab: BrowserTab, joint_count: Int) {
  // The page hasn't been scrolled.
  expect_in_sight(tab, "h1", 1)

  for part in [".stage", ".badge", ".remark", ".copy"] { expect_in_sight(tab, ".panel {part}", 2) }

  expect_in_sight(tab, ".gauge", 2 * joint_count)
  expect_in_sight(tab, ".reach", 1)
  expect_in_sight(tab, ".transport select, .transport .walk", 2)
  expect_in_sight(tab, ".editor input", 4 * joint_count + 4)
  expect_in_sight(tab, ".editor summary", 1)
  if text(tab, ".reach h2") == "The target is within reach" {
    expect_in_sight(tab, ".reach button", 2)
  }
}

test "each example's answer is in sight on a laptop" {
  set_time_limit(120s)
  tab = open_tab("/")
  tab.resize(laptop_width, laptop_height)
  for example in Example.all {
    tab.click(example.title)
    expect_answer_in_sight(tab, 3)
  }
}

test "the key explains the green pose" {
  tab = open_tab("/")
  expect text(tab, ".guide li:has(.swatch-solution)") == "A pose that lands, found by the search"
}

fn first_and_last_steps(tab: BrowserTab) -> List<Text> {
  ["0", attribute(tab, ".transport [type=range]", "max")]
}

test "any leg of up to three joints has its answer in sight, and its side views hold still" {
  set_time_limit(120s)

  // None of these seeds gives four joints.
  given = random_setup(each(0, 1, 3, 4, 6, 7, 142, 181))
  tab = open_with(given)
  tab.resize(laptop_width, laptop_height)
  stages = tab.bounding_boxes(css(".stage"))

  // The words change with the step and with the verdict, and a drag can't have the picture move.
  for down in ["{given.target_at(0).down}", "-5000"] {
    enter(tab, "Down", down)
    for step in first_and_last_steps(tab) {
      tab.type("Step shown", step)
      expect_answer_in_sight(tab, given.joint_count())
      expect tab.bounding_boxes(css(".stage")) == stages
    }
  }
}

test "the answer is in sight with the widest numbers, beside a scroll bar" {
  set_time_limit(120s)
  tab = open_tab("/")
  tab.resize(laptop_width - 17, laptop_height)
  enter_every_limit(tab, -180, -100)
  for (forward, down, verdict) in [("28", "-51", "within"), ("-5000", "-5000", "out of")] {
    enter(tab, "Forward", forward)
    enter(tab, "Down", down)
    expect text(tab, ".reach h2") == "The target is {verdict} reach"
    for step in first_and_last_steps(tab) {
      tab.type("Step shown", step)
      expect_answer_in_sight(tab, 3)
    }
  }
}

test "the notice after a copy doesn't cover the answer" {
  tab = open_tab("/")
  tab.resize(laptop_width, laptop_height)
  tab.click(css(".dls .copy"))
  wait(1s)
  box = tab.bounding_box(css(".toast"))
  expect not tab.bounding_boxes(css(".panel, .reach")).any(part => part.overlaps(box))
}

test "a side view stays large on a laptop, and fills its panel on a phone or a tall screen" {
  tab = open_tab("/")
  tab.resize(laptop_width, laptop_height)
  expect tab.bounding_box(css(".ccd .stage")).height >= 320.0

  for (width, height) in [(390, 660), (840, 390), (1920, 1080)] {
    tab.resize(width, height)
    expect tab.bounding_box(css(".ccd .stage")).width == tab.bounding_box(css(".ccd .remark")).width
  }
}

test "every pale leg that's drawn is in the key" {
  tab = open_tab("/")
  tab.click("Against the limits")
  var drawn = Set<Text>()
  for step in first_and_last_steps(tab) {
    tab.type("Step shown", step)
    for place in 1..=tab.count(css(".dls .stage > svg > polyline")) {
      line = ".dls .stage > svg > polyline:nth-of-type({place})"
      name = attribute(tab, line, "class")

      // A leg starts at the hip.
      if rounded_places(tab, line)[0] == (0, 0) { drawn.add(name.replace("-pose", "")) }
    }
  }

  expect drawn.size == 3
  for name in drawn { expect tab.count(css(".guide .swatch-{name}")) == 1 }
}

test "the answer at any foothold is in sight, and selecting or walking doesn't move the side views" {
  set_time_limit(120s)

  // None of these seeds gives four joints.
  given = random_stride(each(0, 1, 4))
  tab = open_with(given)
  tab.resize(laptop_width - 17, laptop_height)
  stages = tab.bounding_boxes(css(".stage"))
  for number in 1..=given.foothold_count() {
    select(tab, number)
    expect_answer_in_sight(tab, given.joint_count())
    expect tab.bounding_boxes(css(".stage")) == stages
  }

  tab.click("Walk")
  expect tab.bounding_boxes(css(".stage")) == stages
  expect_in_sight(tab, ".gauge", 2 * given.joint_count())
}

test "the examples and the playback controls each keep to one line on a small laptop" {
  tab = open_tab("/")
  tab.resize(laptop_width, laptop_height)
  top = tab.bounding_box(css(".ccd .stage")).y
  tab.resize(1280 - 17, laptop_height)
  expect tab.bounding_box(css(".ccd .stage")).y == top
}

test "the widest table of twelve footholds has nothing cut off, from a phone to a laptop" {
  set_time_limit(120s)
  tab = open_tab("/")
  tab.click("Add a joint")
  enter_every_limit(tab, -180, -100)
  for field in ["Forward", "Down"] { enter(tab, field, "-4999.5") }
  for _ in 0..11 { tab.click("Add a foothold") }
  for width in [340, 760, 1160, laptop_width] {
    tab.resize(width, 800)
    expect not tab.overflows_horizontally(css("html, .stride, .stride div"))
    tile = tab.bounding_box(css(".stride"))
    parts =
      tab.bounding_boxes(css(".stride :is(.place, .verdict, .angles, .turn, .summary button)"))
    expect parts.size == 12 * 6 + 2
    expect parts.all(part => tile.x < part.x and part.x + part.width < tile.x + tile.width)
  }
}

test "unfolding the servos moves nothing that's in sight on a laptop" {
  tab = open_tab("/")
  tab.resize(laptop_width, laptop_height)
  parts = css(".panel, .reach, .joint, .three, .damping")
  before = tab.bounding_boxes(parts)
  tab.click("Servos")
  expect tab.is_visible("Hip servo zero") and tab.bounding_boxes(parts) == before
}

test "the servos' settings fit a phone, and are large enough for a finger" {
  tab = open_for(:finger, 340, 700)
  for button in ["Add a joint", "Servos"] { tab.tap(button) }
  tab.tap("Toe servo zero")
  tab.type("Toe servo zero", "180")
  tab.tap(css(".mounting:last-child .reversed"))
  expect tab.value("Toe servo zero") == "180" and tab.is_checked("Toe reversed")
  expect tab.attribute("Toe servo zero", "inputmode") == "numeric"

  expect not tab.overflows_horizontally(css("html, .editor"))
  controls = tab.bounding_boxes(css(".editor summary, .mounting label"))
  expect controls.size == 9 and controls.all(box => box.width >= 44.0 and box.height >= 44.0)
}

test "the widest servo numbers fit their gauges, and move nothing on a laptop" {
  set_time_limit(120s)
  tab = open_tab("/")
  enter_every_limit(tab, -180, -100)
  tab.resize(each(1280, laptop_width) - 17, laptop_height)
  parts = css(".stage, .gauge, .copy, .reach")
  before = tab.bounding_boxes(parts)

  // They're entered in another tab, so that this one isn't scrolled.
  other = open_tab("/")
  other.click("Servos")
  for joint in joints(other) {
    other.click("{joint} reversed")
    enter(other, "{joint} servo zero", "0")
  }

  expect tab.count(css(".servo-number")) == 6 and tab.bounding_boxes(parts) == before

  for width in [340, 450, 760, 1160, 1200] {
    tab.resize(width, 800)
    expect not tab.overflows_horizontally(css("html, .panel, .gauge, .servo-number"))
  }
}

test "the answer is in sight when every servo narrows its joint's range and stalls it" {
  set_time_limit(120s)
  (tab, other) = (open_tab("/"), open_tab("/"))
  tab.resize(laptop_width - 17, laptop_height)
  other.click("A stride")
  fields = tab.bounding_boxes(css(".editor input"))
  other.click("Servos")
  for joint in joints(other) {
    enter(other, "{joint} minimum", "-180")
    enter(other, "{joint} maximum", "180")
    enter(other, "{joint} servo zero", "100")
    other.type("{joint} starts at", "-100")
  }

  enter(other, "Forward", "120")
  enter(other, "Down", "70")
  expect text(tab, ".dls .detail").contains("the knee servo’s -100° and the ankle servo’s -100°")
  expect text(tab, ".dls .detail").ends_with("Try another starting pose.")
  for step in first_and_last_steps(tab) {
    tab.type("Step shown", step)
    expect_answer_in_sight(tab, 3)
  }

  expect_in_sight(tab, ".narrowed", 3)
  expect tab.bounding_boxes(css(".editor input")) == fields
  for note in tab.bounding_boxes(css(".narrowed")) {
    expect not tab.bounding_boxes(css(".joint label")).any(label => label.overlaps(note))
  }
}
