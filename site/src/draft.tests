import test_tabs { css, open_tab, wait }
import ./panels/pasting { as_sheet, bring, paste_sheet, plain_sheet }
import ./rules/helpers { turning_in }

with test_tabs

test "a reload asks first, while there are quotations that the browser hasn't kept" {
  set_time_limit(120s)
  tab = open_tab("/")
  is_storage_full = each(false, true)
  tab.set_storage_full(is_storage_full)
  tab.click("Use your own")
  paste_sheet(tab, plain_sheet())
  tab.click(if is_storage_full { "Measure them" } else { "Close" })
  tab.reload()
  expect tab.browser_messages() == ["Leave site?"]

  tab.set_storage_full(false)
  bring(tab, plain_sheet())
  tab.reload()
  expect tab.browser_messages() == ["Leave site?"]
}

test "a sheet asks before it replaces one that another tab kept while it was being typed" {
  set_time_limit(120s)
  (first, second) = (open_tab("/"), open_tab("/"))
  first.click("Use your own")
  paste_sheet(first, plain_sheet())
  bring(second, as_sheet(turning_in(1410)))
  wait(1s)
  first.click("Measure them")
  wait(1s)
  expect second.texts(css(".headline")) == ["eg overtook ek around 1410."]
  first.click("Cancel")
  expect first.value("Quotations as CSV") == plain_sheet()
  first.click("Measure them")
  first.click("Replace")
  wait(1s)
  expect second.texts(css(".headline")) == ["eg overtook ek around 1400."]
}
