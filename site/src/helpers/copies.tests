// Presses the Copy buttons, and reads what they copy and say.
import test_tabs { BrowserTab, css }
import ../state/copier { Copier }
import ./reading { attribute, text }

pub fn clipboard(tab: BrowserTab) -> Text { tab.copied() else panic("nothing was copied") }

// `section` is ".ccd", ".dls" or ".reach".
pub fn copy_from(tab: BrowserTab, section: Str) -> Text {
  tab.click(css("{section} .copy"))
  clipboard(tab)
}

// `method` is "ccd" or "dls".
pub fn copy_stride(tab: BrowserTab, method: Str) -> Text {
  tab.click(css(".summary.{method} button"))
  clipboard(tab)
}

pub fn numbers_in(line: Str) -> List<Int> {
  line.split_text(", ").map(piece => piece.to_int() else panic("{line} isn't numbers"))
}

// The newest toast, after its kind.
pub fn toast(tab: BrowserTab) -> Text {
  newest = ".toast:first-child"
  "{attribute(tab, newest, "data-kind")}: {text(tab, newest).replace("\n", " ")}"
}

// A stand-in for a browser that won't copy.
pub data RefusingCopier {}

pub RefusingCopier is Copier {
  fn write(self, _text: Str) -> Copier.write { :refused }
}

// A panel's headline and its copy, as in "Landed in 9 steps at 54, -40, 37".
pub fn ending(tab: BrowserTab, panel: Str) -> Text {
  "{text(tab, "{panel} .remark h3")} at {copy_from(tab, panel)}"
}
