// Reads back the page's words and gauges, and its drawings by the ruler that's drawn in them.
import test_tabs { BrowserTab, css }
import ../rules/point { Point }

pub const panels: List<Text> = [".ccd", ".dls"]

pub fn number(text: Str) -> F64 { text.to_float() else panic("{text} isn't a number") }

pub fn attribute(tab: BrowserTab, selector: Str, name: Str) -> Text {
  tab.attribute(css(selector), name) else panic("{selector} has no {name}")
}

pub fn text(tab: BrowserTab, selector: Str) -> Text { tab.texts(css(selector)).join(" | ") }

// Every "x,y" in an attribute, apart from an arc's radii.
pub fn pairs(written: Str) -> List<Point> {
  var found = List<Point>()
  for word in written
      .replace("translate(", "")
      .replace(")", "")
      .replace("M", "")
      .replace("L", "")
      .split(' ') {
    if word.cut(',') is (x, some(y)) and not x.starts_with("A") {
      found.push(Point { x: number(x), y: number(y) })
    }
  }

  found
}

pub fn units_per_mm(tab: BrowserTab) -> F64 {
  bar = attribute(tab, ".ccd .ruler", "d").split(' ').list()[3].replace("h", "")
  number(bar) / number(text(tab, ".ccd .ruler + text").replace(" mm", ""))
}

pub fn hip(tab: BrowserTab) -> Point { pairs(attribute(tab, ".ccd .body", "transform"))[0] }

// The points of a shape in a side view, in millimeters from the hip.
pub fn places(tab: BrowserTab, selector: Str, name: Str = "points") -> List<Point> {
  (origin, scale) = (hip(tab), units_per_mm(tab))
  pairs(attribute(tab, selector, name)).map(drawn => (drawn - origin) / scale)
}

// The same, to the nearest millimeter.
pub fn rounded_places(tab: BrowserTab, selector: Str, name: Str = "points") -> List<(Int, Int)> {
  places(tab, selector, name)
    .map(place => (place.x.round().to_int_clamped(), place.y.round().to_int_clamped()))
}

pub fn gauges(tab: BrowserTab, panel: Str) -> List<F64> {
  tab.texts(css("{panel} .gauge b")).map(shown => number(shown.replace("°", "")))
}

pub fn headlines(tab: BrowserTab) -> List<Text> { tab.texts(css(".remark h3")) }

// Every text that the page has saved.
pub fn saved_texts(tab: BrowserTab) -> List<Text> {
  tab.stored_keys(:local).filter_map(key => tab.stored(:local, key))
}
