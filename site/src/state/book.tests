import test_tabs { css, open_tab, role }
import ../clerk {
  add_line, carry_forward, choose, closing, complaints, delete_sample, fill, open_form, pay,
  sample_closing, set_details,
}
import ../sample { sample_customer }

with test_tabs

test "a new customer's bill opens with the balances that are typed, which can be corrected" {
  set_time_limit(120s)  // It types a lot, a key at a time.
  tab = open_tab("/")
  clerk.start_bill(tab, [
    ("Opening fine gold", "3.5"),
    ("Opening rupees", "900"),
    ("Who owes the rupees", "shop owes"),
  ])
  expect complaints(tab) == ["Enter the customer's name."]
  fill(tab, [("Customer", "Shah & Sons"), ("Date", "2027-02-14")])
  tab.click("Start the bill")
  expect tab.texts(css(".sheet h1, .reference p")) == ["Shah & Sons", "Bill 2", "14 Feb 2027"]
  expect closing(tab) == ["3.500 g", "−₹900.00"]

  set_details(tab, [("Customer", "MEHTA Jewellers, Dadar"), ("Who owes the gold", "shop owes")])
  expect complaints(tab) == ["Another customer has that name."]
  fill(tab, [("Customer", "Shah Bros"), ("Date", "2027-02-15")])
  tab.click("Save")
  tab.reload()
  expect tab.texts(css(".sheet h1, .reference p")) == ["Shah Bros", "Bill 2", "15 Feb 2027"]
  expect closing(tab) == ["−3.500 g", "−₹900.00"]
}

test "a customer's next bill takes over both balances, and closes the last" {
  tab = open_tab("/")
  clerk.start_bill(tab, [("Opening fine gold", "99"), ("Customer", " mehta  jewellers, dadar ")])
  expect tab.texts(css(".total:first-child :is(.gold, .money)")) == sample_closing
  add_line(tab, "Add old gold", [("Gross weight", "25"), ("Purity", "100")])
  expect closing(tab) == ["0.112 g", "₹1,69,058.00"]

  tab.click("Brought from bill 1")
  expect closing(tab) == sample_closing and tab.count(css(".bill-table button")) == 0

  tab.click("Carried to bill 2")
  clerk.delete_bill(tab)
  expect tab.is_visible("Change Diamond ring")
}

test "a third bill comes from the second, and deleting it opens the second as it was" {
  tab = open_tab("/")
  clerk.start_bill(tab, [("Customer", sample_customer)])
  add_line(tab, "Add old gold", [("Gross weight", "25"), ("Purity", "100")])
  clerk.start_bill(tab, [("Customer", sample_customer)])
  expect tab.texts(css(".standing a")) == ["Brought from bill 2"]

  choose(tab, "Delete this bill")
  expect tab.has_text(css("dialog"), "Bill 2 will be open again.")
  tab.click("Delete")
  tab.reload()
  expect tab.is_visible("Bill 2") and tab.is_visible("Change Old gold")
  expect closing(tab) == ["0.112 g", "₹1,69,058.00"]
}

test "the sample goes only if the clerk agrees, and doesn't come back" {
  tab = open_tab("/")
  tab.click("Delete it")
  tab.press("escape")
  expect closing(tab) == sample_closing
  delete_sample(tab)
  tab.reload()
  tab.click("Start the first bill")
  fill(tab, [("Customer", "Shah")])
  tab.press("enter")
  expect tab.is_visible("Bill 1") and closing(tab) == ["0.000 g", "₹0.00"]
}

test "two tabs can't both settle the same gold" {
  (first, second) = (open_tab("/"), open_tab("/"))
  first.click("Add old gold")
  fill(first, [("Gross weight", "20"), ("Purity", "100")])
  add_line(second, "Convert gold", [("Fine gold to convert", "20"), ("Agreed rate", "100000")])
  first.click("Add to the bill")
  expect complaints(first)[0].starts_with("That would leave 14.888 g more converted")
  for tab in [first, second] { expect closing(tab) == ["5.112 g", "₹3,69,058.00"] }
}

test "a form that's still open can't change a bill that another tab has carried forward" {
  (first, second) = (open_tab("/"), open_tab("/"))
  first.click("Add payment")
  fill(first, [("Amount", "500")])
  carry_forward(second)
  first.click("Add to the bill")
  expect complaints(first) == [refusals.out_of_date.message]
  for tab in [first, second] { expect closing(tab) == sample_closing }
}

test "a removal can be undone and redone" {
  tab = open_tab("/")
  expect tab.is_disabled("Undo")
  tab.click("Change Diamond ring")
  tab.click("Remove from the bill")
  tab.click("Undo")
  expect closing(tab) == sample_closing and tab.is_disabled("Undo")
  tab.click("Redo")
  tab.reload()
  expect closing(tab) == ["20.642 g", "₹1,11,858.00"]
}

test "a new change leaves nothing to redo, and a reload nothing to undo" {
  tab = open_tab("/")
  pay(tab, "58")
  tab.click("Undo")
  pay(tab, "1,000")
  expect tab.is_enabled("Undo") and tab.is_disabled("Redo")
  tab.reload()
  expect tab.is_disabled("Undo") and tab.is_disabled("Redo")
  expect closing(tab) == ["25.112 g", "₹1,68,058.00"]
}

test "Undo never erases another tab's work, a newer bill or another customer's" {
  (first, second) = (open_tab("/"), open_tab("/"))
  pay(first, "50")
  pay(second, "8")
  expect first.is_disabled("Undo") and second.is_enabled("Undo")

  clerk.start_bill(second, [("Customer", sample_customer)])
  expect second.is_disabled("Undo")

  clerk.start_bill(second, [("Customer", "Shah")])
  pay(second, "1")
  second.back()
  second.press("ctrl+z")
  expect second.is_disabled("Undo") and closing(second) == ["25.112 g", "₹1,69,000.00"]
}

test "carried balances are shown beforehand, and can't be typed over afterward" {
  set_time_limit(120s)  // It runs in Chromium.
  tab = open_tab("/")
  open_form(tab, :next_bill)
  expect tab.has_text(css("dialog"), "25.112 g of fine gold and ₹1,69,058.00 will be carried")
  tab.double_click("Start the bill")

  open_form(tab, :details)
  expect not tab.is_visible("Opening fine gold")
  fill(tab, [("Date", "2027-04-01")])
  tab.click("Save")
  expect tab.texts(css(".reference p")) == ["Bill 2", "1 Apr 2027"]
  expect closing(tab) == sample_closing
}

test "Undo never brings in another customer's bill, or one that was deleted" {
  tab = open_tab("/")
  clerk.start_bill(tab, [("Customer", "Shah")])
  pay(tab, "1")
  tab.back()
  pay(tab, "2")
  tab.click("Undo")
  expect tab.is_disabled("Undo") and closing(tab) == sample_closing

  clerk.start_bill(tab, [("Customer", sample_customer)])
  pay(tab, "3")
  clerk.delete_bill(tab)
  clerk.start_bill(tab, [("Customer", sample_customer)])
  expect tab.is_visible("Bill 3") and tab.is_disabled("Undo")
}

test "a yes doesn't delete a bill that another tab has carried forward meanwhile" {
  (first, second) = (open_tab("/"), open_tab("/"))
  choose(first, "Delete this bill")
  clerk.start_bill(second, [("Customer", sample_customer)])
  first.click("Delete")
  expect first.has_text(css(".toast"), refusals.out_of_date.message)
  expect second.is_visible("Brought from bill 1") and closing(second) == sample_closing
}

test "deleting a customer's only bill leaves the others, and a new one follows the highest" {
  tab = open_tab("/")
  for name in ["Shah", "Zaveri", sample_customer] { clerk.start_bill(tab, [("Customer", name)]) }
  tab.click("All bills")
  tab.click("Shah")
  clerk.delete_bill(tab)
  clerk.start_bill(tab, [("Customer", "Parekh")])
  tab.visit("/?show=all")
  expect tab.texts(css("td[data-label=Bill]")) == ["5", "4", "3", "1"]
}

test "a name that's pasted with a no-break space or hidden marks finds its customer" {
  tab = open_tab("/")
  tab.click("New bill")
  pasted = each("Mehta\u{a0}Jewellers, Dadar", "\u{202a}Mehta Jewellers, Dadar\u{202c}")
  tab.paste(role(:field, "Customer"), pasted)
  tab.press("enter")
  expect tab.is_visible("Bill 2") and closing(tab) == sample_closing
}

test "two saved accounts whose names look alike each carry their own balances forward" {
  tab = open_tab("/")
  saved = tab.stored_file("accounts/sample") else panic("the sample is saved")
  twin = saved.text().replace("Mehta ", "Mehta\u{a0}").replace(`"gold":12.500`, `"gold":13.500`)
  tab.store_file("accounts/twin", twin.bytes)
  for (key, gold) in [("twin", "26.112 g"), ("sample", "25.112 g")] {
    tab.visit("/?account={key}&bill=1")
    carry_forward(tab)
    expect tab.is_visible("Brought from bill 1") and closing(tab)[0] == gold
  }
}

test "Undo covers just the last 100 changes" {
  set_time_limit(240s)  // It makes 101 changes, and undoes 100.
  tab = open_tab("/")
  for _ in 0..101 { pay(tab, "1") }
  for _ in 0..100 { tab.click("Undo") }
  expect tab.is_disabled("Undo") and closing(tab) == ["25.112 g", "₹1,69,057.00"]
}
