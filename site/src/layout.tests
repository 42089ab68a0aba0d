import test_tabs { BrowserTab, css, open_tab }
import ./reading { text }
import ./rules/examples { Example }

with test_tabs

const laptop_width = 1366
const laptop_height = 768

// There are this many matches, and each is wholly inside a laptop's window.
fn expect_in_sight(tab: BrowserTab, selector: Str, count: Int) {
  boxes = tab.bounding_boxes(css(selector))
  expect boxes.size == count
  for box in boxes {
    expect 0.0 <= box.x and box.x + box.width <= F64(laptop_width)
    expect 0.0 <= box.y and box.y + box.height <= F64(laptop_height)
  }
}

fn expect_answer_in_sight(tab: BrowserTab, joint_count: Int) {
  // The page hasn't been scrolled.
  expect_in_sight(tab, "h1", 1)

  for part in [".stage", ".badge", ".remark", ".copy"] { expect_in_sight(tab, ".panel {part}", 2) }

  expect_in_sight(tab, ".gauge", 2 * joint_count)
  expect_in_sight(tab, ".reach", 1)
  if text(tab, ".reach h2") == "The target is within reach" {
    expect_in_sight(tab, ".reach button", 2)
  }
}

test "each example's answer is in sight on a laptop" {
  tab = open_tab("/")
  tab.resize(laptop_width, laptop_height)
  for example in Example.all {
    tab.click(example.title)
    expect_answer_in_sight(tab, 3)
  }
}

test "the key explains the green pose" {
  tab = open_tab("/")
  expect text(tab, ".guide li:has(.swatch-solution)") == "A pose that lands, found by the search"
}
