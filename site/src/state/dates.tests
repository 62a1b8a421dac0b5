// A bill is never dated before the one that it's carried from.
import test_tabs { BrowserTab, css, open_tab }
import ../clerk { complaints, pay, rename, set_details, start_bill }

with test_tabs

const too_early = "This is carried from bill 2, dated 5 Jan 2027. Enter that day or a later one."

fn reference(tab: BrowserTab) -> List<Text> { tab.texts(css(".reference p")) }

fn at_the_date(tab: BrowserTab) -> List<Text> {
  tab.texts(css("label:has([type=date]) + [role=alert]"))
}

fn set_date(tab: BrowserTab, date: Str) { set_details(tab, [("Date", date)]) }

test "a date before the earlier bill's is refused, in a new bill and in a bill's details" {
  tab = open_tab("/")
  start_bill(tab, [("Customer", "Shah"), ("Date", "2027-01-05")])
  pay(tab, "1")
  start_bill(tab, [("Customer", "Shah"), ("Date", "2026-01-07")])
  expect at_the_date(tab) == [too_early]
  tab.click("Cancel")
  expect tab.is_visible("Add payment") and tab.is_enabled("Undo")

  start_bill(tab, [("Customer", "Shah"), ("Date", "2027-01-05")])
  expect reference(tab) == ["Bill 3", "5 Jan 2027"]
  set_date(tab, "2027-01-04")
  expect at_the_date(tab) == [too_early]
  tab.click("Cancel")
  set_date(tab, "2028-01-05")
  expect reference(tab) == ["Bill 3", "5 Jan 2028"]
  set_date(tab, "2027-01-05")
  expect reference(tab) == ["Bill 3", "5 Jan 2027"]

  start_bill(tab, [("Customer", "Zaveri"), ("Date", "2026-01-07")])
  expect reference(tab) == ["Bill 4", "7 Jan 2026"]
}

test "saved bills that are out of order still open, and save while the date is left alone" {
  tab = open_tab("/")
  first = `{"number":2,"date":"2027-01-05","opening":{},"items":{}}`
  second = `{"number":3,"date":"2026-01-07","opening":{},"items":{}}`
  tab.store_file("accounts/shah", (`{"customer":"Shah","bills":[` + "{first},{second}]}").bytes)
  tab.visit("/?account=shah&bill=3")
  rename(tab, "Shah Bros")
  expect complaints(tab).is_empty() and tab.texts(css(".sheet h1")) == ["Shah Bros"]
  expect reference(tab) == ["Bill 3", "7 Jan 2026"]

  set_date(tab, "2026-01-08")
  expect at_the_date(tab) == [too_early]
}
