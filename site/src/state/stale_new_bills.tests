// A new bill's form that's left open in one tab while the clerk works in another.
import test_tabs { BrowserTab, css, open_tab }
import ../clerk { add_line, choose, closing, complaints, fill, rename, start_bill }

with test_tabs

const carry_forward = "Carry forward to a new bill"

const refusal = "Another tab has changed this customer's bills since the name was filled in, so no bill was started. Cancel, and look at them again."

// Both tabs are on Shah's bill 2, which closes at 19.120 g and ₹1,000.00.
fn shah_takes_the_chain() -> (BrowserTab, BrowserTab) {
  tab = open_tab("/")
  start_bill(tab, [("Customer", "Shah")])
  add_line(tab, "Add ornament", [
    ("Gross weight", "20"), ("Purity", "22K"), ("Wastage", "4"), ("Making charge", "50"),
  ])
  (tab, open_tab("/"))
}

fn pay(tab: BrowserTab) { add_line(tab, "Add payment", [("Amount", "400")]) }

fn all_bills(tab: BrowserTab) -> List<Text> {
  tab.visit("/?show=all")
  tab.texts(css("tbody tr"))
}

test "Carry forward is refused once another tab has renamed the customer, or carried the bill" {
  set_time_limit(120s)
  (stale, other) = shah_takes_the_chain()
  choose(stale, carry_forward)
  if each(true, false) {
    rename(other, "Shah & Sons")
  } else {
    choose(other, carry_forward)
    other.click("Start the bill")
  }

  left = all_bills(other)
  stale.click("Start the bill")
  expect all_bills(other) == left and complaints(stale) == [refusal]
}

test "after another tab's payment, Carry forward is refused until it's opened again" {
  set_time_limit(120s)
  (stale, other) = shah_takes_the_chain()
  choose(stale, carry_forward)
  pay(other)
  for _ in 0..2 {
    stale.click("Start the bill")
    expect complaints(stale) == [refusal]
  }

  stale.click("Cancel")
  choose(stale, carry_forward)
  stale.click("Start the bill")
  expect stale.is_visible("Bill 3") and closing(stale) == ["19.120 g", "₹600.00"]
}

test "Carry forward goes with a bill that another tab deletes" {
  set_time_limit(120s)
  (stale, other) = shah_takes_the_chain()
  choose(stale, carry_forward)
  clerk.delete_bill(other)
  expect stale.count(css("form")) == 0 and all_bills(other).size == 1
}

test "a payment on another customer's bill doesn't stop Carry forward" {
  set_time_limit(120s)
  (stale, other) = shah_takes_the_chain()
  choose(stale, carry_forward)
  other.visit("/?account=sample&bill=1")
  pay(other)
  stale.click("Start the bill")
  expect stale.is_visible("Bill 3") and closing(stale) == ["19.120 g", "₹1,000.00"]
}

test "New bill is refused once another tab has opened that customer's account" {
  set_time_limit(120s)
  (stale, other) = (open_tab("/"), open_tab("/"))
  stale.click("New bill")
  fill(stale, [("Customer", "Shah"), ("Opening fine gold", "100")])
  start_bill(other, [("Customer", "Shah"), ("Opening fine gold", "5")])
  stale.click("Start the bill")
  expect complaints(stale) == [refusal] and stale.value("Opening fine gold") == "100"
  expect closing(other) == ["5.000 g", "₹0.00"] and all_bills(other).size == 2
}
