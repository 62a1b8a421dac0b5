// A real bill's number is never given to another.
import test_tabs { BrowserTab, css, open_tab }
import ../clerk { back_up, delete_bill, restore }

with test_tabs

// Starts a bill, and returns the number on its sheet.
fn start(tab: BrowserTab, customer: Str) -> Int {
  clerk.start_bill(tab, [("Customer", customer)])
  tab.texts(css(".bill-number"))[0].trim_prefix("Bill ").to_int() else panic("a bill has a number")
}

test "a number isn't used again after its bill is deleted, or replaced by a restore" {
  set_time_limit(120s)
  tab = open_tab("/")
  expect start(tab, "Shah") == 2
  delete_bill(tab)
  tab.reload()
  expect start(tab, "Zaveri") == 3
  text = back_up(tab)
  expect start(tab, "Jain") == 4
  restore(tab, text)
  expect start(tab, "Soni") == 5
}

test "the sample's number is freed, and a backup takes a deleted one to another browser" {
  set_time_limit(120s)
  tab = open_tab("/")
  delete_bill(tab)
  expect start(tab, "Shah") == 1 and start(tab, "Zaveri") == 2
  delete_bill(tab)
  elsewhere = open_tab("/", browser: "another computer")
  restore(elsewhere, back_up(tab))
  expect start(elsewhere, "Jain") == 3
}
