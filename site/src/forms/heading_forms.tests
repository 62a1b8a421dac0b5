import test_tabs { css, open_tab }
import ../clerk { fill }

with test_tabs

test "the Customer field suggests known names, and says nothing under a new or a full one" {
  set_time_limit(120s)
  tab = open_tab("/")
  tab.click("New bill")
  fill(tab, [("Customer", "Shah")])
  expect not tab.has_text(css("dialog"), "No matches")
  tab.click("Start the bill")

  tab.click("New bill")
  fill(tab, [("Customer", "Shah")])
  expect not tab.has_text(css("dialog"), "No matches")
  fill(tab, [("Customer", "Sh")])
  expect tab.texts(css("[role=option]")) == ["Shah"]
}
