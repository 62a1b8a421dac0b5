import test_tabs { css, open_tab, wait }
import ../clerk { add_line, closing, start_bill }

with test_tabs

test "every bill is listed, but a balance that's carried forward is counted once" {
  set_time_limit(120s)
  tab = open_tab("/")
  start_bill(tab, [
    ("Customer", "Shah"), ("Opening fine gold", "3"), ("Who owes the gold", "shop owes"),
    ("Opening rupees", "42"),
  ])
  start_bill(tab, [("Customer", "Mehta Jewellers, Dadar")])
  add_line(tab, "Add payment", [("Amount", "1,70,000")])

  tab.click("All bills")
  expect tab.texts(css(".position dd")) == ["25.112 g", "₹42.00", "3.000 g", "₹942.00"]
  expect tab.texts(css("td[data-label=Bill]")) == ["3", "2", "1"]
  expect tab.texts(css("td[data-label=Status]")) == ["Open", "Open", "Carried forward"]
  expect tab.texts(css("td[data-label='Fine gold']")) == ["25.112 g", "−3.000 g", "25.112 g"]
  expect tab.texts(css("td[data-label=Rupees]")) == ["−₹942.00", "₹42.00", "₹1,69,058.00"]

  tab.type("Search", "shah")
  wait(1s)
  expect tab.texts(css("td[data-label=Bill]")) == ["2"]
  tab.click("Shah")
  expect closing(tab) == ["−3.000 g", "₹42.00"]
}

test "the list says when it's empty" {
  tab = open_tab("/")
  tab.click("Delete it")
  tab.click("Delete")
  tab.click("All bills")
  expect tab.is_visible("There are no bills yet.")
  expect tab.texts(css(".position dd")) == ["0.000 g", "₹0.00", "0.000 g", "₹0.00"]
}
