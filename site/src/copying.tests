import test_tabs { css, open_tab }
import ./reading { text }
import ./state/copier { Copier }

type RefusingCopier {}

RefusingCopier is Copier {
  fn write(self, _text: Str) -> Copier.write { :refused }
}

test "a copy that the browser refuses is an error, which gives the angles"
    with test_tabs, Copier = RefusingCopier {} {
  tab = open_tab("/")
  tab.click(css(".dls .copy"))
  expect tab.count(css(".toast")) == 1
  expect text(tab, ".toast[data-kind=error]")
    == "This browser wouldn’t copy the angles. They are 54, -40, 37. ×"
}
