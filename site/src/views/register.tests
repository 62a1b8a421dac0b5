import test_tabs { css, open_tab, wait }
import ../clerk { carry_forward, closing, delete_sample, pay, rename, start_bill, totals }

with test_tabs

test "every bill is listed, but a balance that's carried forward is counted once" {
  tab = open_tab("/")
  rename(tab, "Soni")
  start_bill(tab, [
    ("Customer", "Shah"), ("Opening fine gold", "3"), ("Who owes the gold", "shop owes"),
    ("Opening rupees", "42"),
  ])
  start_bill(tab, [("Customer", "Soni")])
  pay(tab, "1,70,000")

  tab.click("All bills")
  expect tab.texts(css(".position dd")) == ["25.112 g", "₹42.00", "3.000 g", "₹942.00"]
  expect tab.texts(css("td[data-label=Bill]")) == ["3", "2", "1"]
  expect tab.texts(css("td[data-label=Status]")) == ["Open", "Open", "Carried forward"]
  expect tab.texts(css("td[data-label='Fine gold']")) == ["25.112 g", "−3.000 g", "25.112 g"]
  expect tab.texts(css("td[data-label=Rupees]")) == ["−₹942.00", "₹42.00", "₹1,69,058.00"]

  tab.type("Search", "shah")
  wait(1s)
  expect tab.texts(css("td[data-label=Bill]")) == ["2"]
  tab.click("Shah")
  expect closing(tab) == ["−3.000 g", "₹42.00"]
}

test "the list says when it's empty" {
  tab = open_tab("/")
  delete_sample(tab)
  tab.click("All bills")
  expect tab.is_visible("There are no bills yet.")
  expect tab.texts(css(".position dd")) == ["0.000 g", "₹0.00", "0.000 g", "₹0.00"]
}

test "the sample and the bills carried from it are marked, and count only once it's renamed" {
  tab = open_tab("/")
  start_bill(tab, [("Customer", "Shah"), ("Opening fine gold", "10"), ("Opening rupees", "5000")])
  just_shah: List<Text> = ["10.000 g", "₹5,000.00", "0.000 g", "₹0.00"]
  expect totals(tab) == just_shah

  tab.click("Mehta Jewellers, Dadar")
  carry_forward(tab)
  pay(tab, "58")
  expect tab.has_text(css(".standing"), "A sample") and tab.is_visible("Delete it")
  tab.click("Brought from bill 1")
  expect tab.has_text(css(".standing"), "A sample") and not tab.is_visible("Delete it")

  note = "The sample isn't counted in these totals."
  expect totals(tab) == just_shah and tab.is_visible(note)
  expect tab.texts(css("td[data-label=Status] .badge"))
    == ["Open", "Sample", "Open", "Carried forward", "Sample"]

  tab.visit("/?account=sample&bill=3")
  rename(tab, "Soni")
  expect not tab.has_text(css(".standing"), "A sample")
  expect totals(tab) == ["35.112 g", "₹1,74,000.00", "0.000 g", "₹0.00"]
  expect not tab.is_visible(note) and not tab.is_visible("Sample")
}

test "a real customer who has the sample's name is counted" {
  tab = open_tab("/")
  delete_sample(tab)
  start_bill(tab, [("Customer", "Mehta Jewellers, Dadar"), ("Opening rupees", "7")])
  expect totals(tab) == ["0.000 g", "₹7.00", "0.000 g", "₹0.00"] and not tab.is_visible("Sample")
}
