import test_tabs { css, open_tab }
import ../clerk { add_line, closing, complaints, fill }

with test_tabs

test "money settles rupees, and never gold" {
  tab = open_tab("/")
  add_line(tab, "Add payment", [])
  expect complaints(tab) == ["Enter rupees, such as 1,42,500 or 650.50."]
  fill(tab, [("Amount", "1,70,000"), ("Kind", "Cheque"), ("Note", "No. 88")])
  tab.click("Add to the bill")
  expect closing(tab) == ["25.112 g", "−₹942.00"] and tab.is_visible("No. 88")
  expect tab.texts(css(".rupee-card header > *")) == ["Rupees · Shop owes", "₹942.00"]

  tab.click("Add payment")
  tab.click("All ₹942.00")
  tab.click("Add to the bill")
  expect closing(tab) == ["25.112 g", "₹0.00"]
  expect tab.texts(css("[data-section=payments] .title"))
    == ["Bank transfer", "Cheque", "Paid to the customer"]
}

test "a payment that's changed is counted once" {
  tab = open_tab("/")
  tab.click("Change Bank transfer")
  expect tab.value("Amount") == "4,00,000" and tab.is_focused("Amount")
  tab.click("All ₹5,69,058.00")
  tab.click("Save")
  expect closing(tab) == ["25.112 g", "₹0.00"] and tab.is_visible("RTGS 4471")
}

test "a payment of any kind is the same once it's opened and saved untouched" {
  tab = open_tab("/")
  tab.click("Change Bank transfer")
  for method in Method.all {
    fill(tab, [("Kind", method.label)])
    tab.click("Save")
    tab.click("Change {method.label}")
    tab.click("Save")
    expect tab.texts(css("[data-section=payments] :is(.title, .working)"))
      == [method.label, "RTGS 4471"]
    expect closing(tab)[1] == if method is :paid_out { "₹9,69,058.00" } else { "₹1,69,058.00" }
    tab.click("Change {method.label}")
  }
}

test "settling in full takes money from a customer who owes it, whatever kind was chosen" {
  tab = open_tab("/")
  tab.click("Add payment")
  fill(tab, [("Kind", "Paid to the customer")])
  tab.click("All ₹1,69,058.00")
  tab.click("Add to the bill")
  expect closing(tab) == ["25.112 g", "₹0.00"] and tab.is_visible("Change Cash")
}
