// The Copy buttons and their toasts. Copies of servo numbers are in servo_numbers.tests.
import test_tabs { css, open_tab }
import ./helpers/copies { RefusingCopier, copy_stride }
import ./helpers/fields { enter, select }
import ./helpers/opening { open_stride }
import ./helpers/reading { text }
import ./state/copier { Copier }

test "a copy that the browser refuses is an error, which gives the angles"
    with test_tabs, Copier = RefusingCopier {} {
  tab = open_tab("/")
  tab.click(css(".dls .copy"))
  expect tab.count(css(".toast")) == 1
  expect text(tab, ".toast[data-kind=error]")
    == "This browser wouldn’t copy the angles. They are 54, -40, 37. ×"
}

test "a stride is copied a row to a line, whichever foothold and step are showing" with test_tabs {
  tab = open_stride()
  select(tab, 3)
  tab.click("Rewind")
  expect copy_stride(tab, "dls") == "46, -63, 45\n35, -73, 44\n13, -64, 38\n50, -100, 50"
  expect text(tab, ".toast[data-kind=success]") == "Copied 4 rows. They all land. ×"
}

test "a stride that misses is copied whole, and its notice names the misses" with test_tabs {
  tab = open_stride()
  select(tab, 3)
  enter(tab, "Down", "300")
  expect copy_stride(tab, "ccd") == "5, 0, 72\n33, -41, -45\n-11, 0, 0\n-13, 0, 75"
  expect text(tab, ".toast[data-kind=warning]") == "Copied 4 rows. They miss footholds 3 and 4. ×"
}

test "each method's notice is about its own rows" with test_tabs {
  tab = open_stride()
  tab.click("Remove this foothold")
  for method in ["ccd", "dls"] { tab.click(css(".summary.{method} button")) }
  expect text(tab, ".toast[data-kind=warning]") == "Copied 3 rows. They miss foothold 1. ×"
  expect text(tab, ".toast[data-kind=success]") == "Copied 3 rows. They all land. ×"
}

test "a stride that the browser refuses is an error, which gives the rows"
    with test_tabs, Copier = RefusingCopier {} {
  tab = open_stride()
  tab.click(css(".summary.dls button"))
  expect tab.count(css(".toast")) == 1
  expect text(tab, ".toast[data-kind=error]").replace("\n", " ")
    == "This browser wouldn’t copy the stride. Its rows are: 46, -63, 45 35, -73, 44 13, -64, 38 50, -100, 50 ×"
}
