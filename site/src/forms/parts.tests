import test_tabs { open_tab }
import ../clerk { closing, fill, pay, start_bill }

with test_tabs

test "a reload asks before it loses a half-entered ornament" {
  tab = open_tab("/")
  tab.click("Add ornament")
  fill(tab, [("Gross weight", "86.42")])
  tab.reload()
  expect tab.browser_messages() == ["Leave site?"]
}

test "Back asks too, and a no keeps what was typed" {
  tab = open_tab("/")
  start_bill(tab, [("Customer", "Shah")])
  tab.set_allowed(:dialogs, false)
  tab.click("Add payment")
  fill(tab, [("Amount", "500")])
  tab.back()
  expect tab.browser_messages() == ["Leave without saving this form?"]
  tab.click("Add to the bill")
  expect tab.is_visible("Bill 2") and closing(tab) == ["0.000 g", "−₹500.00"]
}

test "nothing is asked about a form that's saved, canceled or untouched" {
  tab = open_tab("/")
  start_bill(tab, [("Customer", "Shah")])
  pay(tab, "500")
  tab.click("Add payment")
  fill(tab, [("Amount", "5")])
  tab.click("Cancel")
  tab.click("Change Cash")
  tab.back()
  tab.reload()
  expect tab.is_visible("Bill 1") and tab.browser_messages().is_empty()
}
