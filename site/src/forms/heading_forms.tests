import test_tabs { css, open_tab }
import ../clerk { closing, fill, open_form, sample_closing }

with test_tabs

test "the Customer field suggests known names, and says nothing under a new or a full one" {
  tab = open_tab("/")
  tab.click("New bill")
  fill(tab, [("Customer", "Shah")])
  expect not tab.has_text(css("dialog"), "No matches")
  tab.click("Start the bill")

  tab.click("New bill")
  fill(tab, [("Customer", "Shah")])
  expect not tab.has_text(css("dialog"), "No matches")
  fill(tab, [("Customer", "Sh")])
  expect tab.texts(css("[role=option]")) == ["Shah"]
}

test "Carry forward under another name opens that customer's account, and closes no bill" {
  tab = open_tab("/")
  open_form(tab, :next_bill)
  fill(tab, [("Customer", "Zaveri"), ("Opening fine gold", "7"), ("Usual wastage", "3")])
  tab.click("Start the bill")
  expect tab.texts(css(".sheet h1, .bill-number")) == ["Zaveri", "Bill 2"]
  expect closing(tab) == ["7.000 g", "₹0.00"]
  tab.click("Add ornament")
  expect tab.value("Wastage") == "3"

  tab.visit("/?account=sample&bill=1")
  expect tab.is_visible("Add ornament") and closing(tab) == sample_closing
}
