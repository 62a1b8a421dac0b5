import test_tabs { open_tab }
import ../clerk { fill }

with test_tabs

test "a reload asks before it loses a half-entered ornament" {
  tab = open_tab("/")
  tab.click("Add ornament")
  fill(tab, [("Gross weight", "86.42")])
  tab.reload()
  expect tab.browser_messages() == ["Leave site?"]
}
