// A new bill's form that's left open in one tab while the clerk works in another.
import test_tabs { BrowserTab, css, open_tab }
import ../clerk {
  Form, add_line, back_up, carry_forward, chain, closing, complaints, delete_bill, fill, open_form,
  pay, rename, restore, set_details, shah_takes, start_bill,
}

with test_tabs

const refusal = "Another tab has changed this customer's bills since the name was filled in, so no bill was started. Cancel, and look at them again."

// Both tabs are on Shah's bill 2, which closes at 19.120 g and ₹1,000.00.
fn two_tabs_on_shahs_chain() -> (BrowserTab, BrowserTab) { (shah_takes(chain), open_tab("/")) }

fn all_bills(tab: BrowserTab) -> List<Text> {
  tab.visit("/?show=all")
  tab.texts(css("tbody tr"))
}

test "Carry forward is refused once another tab has renamed the customer, or carried the bill" {
  set_time_limit(120s)  // It draws every step in two tabs.
  (stale, other) = two_tabs_on_shahs_chain()
  open_form(stale, :next_bill)
  if each(true, false) { rename(other, "Shah & Sons") } else { carry_forward(other) }

  left = all_bills(other)
  stale.click("Start the bill")
  expect all_bills(other) == left and complaints(stale) == [refusal]
}

test "after another tab's payment, Carry forward is refused until it's opened again" {
  set_time_limit(120s)  // It draws every step in two tabs.
  (stale, other) = two_tabs_on_shahs_chain()
  open_form(stale, :next_bill)
  pay(other, "400")
  for _ in 0..2 {
    stale.click("Start the bill")
    expect complaints(stale) == [refusal]
  }

  stale.click("Cancel")
  carry_forward(stale)
  expect stale.is_visible("Bill 3") and closing(stale) == ["19.120 g", "₹600.00"]
}

test "Carry forward goes with a bill that another tab deletes" {
  (stale, other) = two_tabs_on_shahs_chain()
  open_form(stale, :next_bill)
  delete_bill(other)
  expect stale.count(css("form")) == 0 and all_bills(other).size == 1
}

test "Carry forward doesn't come back with its bill" {
  set_time_limit(120s)  // It draws every step in two tabs.
  (stale, other) = (open_tab("/"), open_tab("/"))
  carry_forward(other)
  file = back_up(other)
  for tab in [stale, other] { tab.visit("/?account=sample&bill=2") }
  open_form(stale, :next_bill)
  delete_bill(other)
  expect stale.is_visible("That bill isn't here") and stale.count(css("form")) == 0
  restore(other, file)
  expect stale.is_visible("Bill 2") and stale.count(css("form")) == 0
}

test "a payment on another customer's bill doesn't stop Carry forward" {
  (stale, other) = two_tabs_on_shahs_chain()
  open_form(stale, :next_bill)
  other.visit("/?account=sample&bill=1")
  pay(other, "400")
  stale.click("Start the bill")
  expect stale.is_visible("Bill 3") and closing(stale) == ["19.120 g", "₹1,000.00"]
}

test "New bill is refused once another tab has opened that customer's account" {
  (stale, other) = (open_tab("/"), open_tab("/"))
  stale.click("New bill")
  fill(stale, [("Customer", "Shah"), ("Opening fine gold", "100")])
  start_bill(other, [("Customer", "Shah"), ("Opening fine gold", "5")])
  stale.click("Start the bill")
  expect complaints(stale) == [refusal] and stale.value("Opening fine gold") == "100"
  expect closing(other) == ["5.000 g", "₹0.00"] and all_bills(other).size == 2
}

// What the other tab does, and whether that changes where Shah's new bill would come from.
table Meanwhile       | is_refused: Bool {
  takes_money         | true
  takes_gold          | true
  carries             | true
  deletes             | true
  renames             | true
  respells            | false
  sets_usual_terms    | false
  pays_and_pays_back  | false
  starts_another_bill | false
}

fn act(tab: BrowserTab, meanwhile: Meanwhile) {
  match meanwhile {
    :takes_money => pay(tab, "400")
    :takes_gold => add_line(tab, "Add old gold", [("Gross weight", "1"), ("Purity", "999")])
    :carries => start_bill(tab, [("Customer", "Shah")])
    :deletes => delete_bill(tab)
    :renames => rename(tab, "Shah & Sons")
    :respells => rename(tab, "SHAH")
    :sets_usual_terms => set_details(tab, [("Usual wastage", "3")])
    :pays_and_pays_back => {
      pay(tab, "400")
      add_line(tab, "Add payment", [("Amount", "400"), ("Kind", "Paid to the customer")])
    }
    :starts_another_bill => start_bill(tab, [("Customer", "Zaveri")])
  }
}

test "whatever another tab does, New bill opens with the balances that it showed, or is refused" {
  set_time_limit(120s)  // It draws every step in two tabs.
  (stale, other) = two_tabs_on_shahs_chain()
  stale.visit("/?account=sample&bill=1")
  stale.click("New bill")
  fill(stale, [("Customer", "Sh")])
  stale.click(css("[role=option]"))
  meanwhile = each(Meanwhile.all)
  act(other, meanwhile)
  left = all_bills(other)

  // Only filling in the name looks at the bills again.
  fill(stale, [("Date", "2027-03-05")])
  expect stale.has_text(css("form"), "19.120 g of fine gold and ₹1,000.00 will be carried")
  stale.click("Start the bill")
  if meanwhile.is_refused {
    expect complaints(stale) == [refusal] and all_bills(other) == left
  } else {
    expect stale.is_visible("Brought from bill 2") and closing(stale) == ["19.120 g", "₹1,000.00"]
  }
}

test "a change from before the name was filled in doesn't stop New bill" {
  set_time_limit(120s)  // It runs in Chromium.
  (stale, other) = two_tabs_on_shahs_chain()
  stale.click("New bill")
  fill(stale, [("Customer", each("Zaveri", "Shah"))])
  pay(other, "400")
  fill(stale, [("Customer", "shah")])
  expect stale.has_text(css("form"), "19.120 g of fine gold and ₹600.00 will be carried")
  stale.click("Start the bill")
  expect stale.is_visible("Bill 3") and closing(stale) == ["19.120 g", "₹600.00"]
}

test "a new customer's bill is refused once another tab has given someone else that name" {
  (stale, other) = two_tabs_on_shahs_chain()
  stale.click("New bill")
  fill(stale, [("Customer", "Zaveri")])
  rename(other, "Zaveri")
  stale.click("Start the bill")
  expect complaints(stale) == [refusal] and all_bills(other).size == 2
}

// What's behind the form, and how another tab takes that screen away.
type Behind = bill_is_deleted | missing_bill_comes_back | first_bill_is_started

test "New bill stays open, whatever another tab does to the screen behind it" {
  (tab, other) = (open_tab("/"), open_tab("/"))
  behind = each(Behind.all)
  file = back_up(other)
  other.visit("/")
  if behind is not :bill_is_deleted { delete_bill(other) }
  if behind is :first_bill_is_started { tab.visit("/") }
  tab.click("New bill")
  fill(tab, [("Customer", "Shah"), ("Opening fine gold", "100")])
  match behind {
    :bill_is_deleted => delete_bill(other)
    :missing_bill_comes_back => restore(other, file)
    :first_bill_is_started => start_bill(other, [("Customer", "Zaveri")])
  }

  expect tab.count(css("form")) == 1
  tab.click("Start the bill")
  expect tab.texts(css(".sheet h1")) == ["Shah"] and closing(tab) == ["100.000 g", "₹0.00"]
}

test "Back still leaves New bill behind, however it was opened" {
  tab = open_tab("/")
  start_bill(tab, [("Customer", "Shah")])
  open_form(tab, each(Form.new_bill, :next_bill))
  expect tab.count(css("form")) == 1
  tab.back()
  expect tab.is_visible("Bill 1") and tab.count(css("form")) == 0
}
