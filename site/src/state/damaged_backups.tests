// A backup that has been edited by hand is refused, or else every screen still works.
import test_tabs { BrowserTab, css, open_tab }
import ../clerk { back_up, offer_backup, restore, start_bill, totals }

with test_tabs

fn is_refused(tab: BrowserTab) -> Bool {
  tab.has_text(css(".toast"), "is damaged") and not tab.is_visible("Replace")
}

test "a backup is refused if a first bill opens with more than its fields take" {
  set_time_limit(120s)
  tab = open_tab("/")
  start_bill(tab, [("Customer", "Shah"), ("Opening rupees", "5000")])
  text = back_up(tab)
  edits: List<(Text, Text)> = [
    ("5000.00", "92233720368547758.00"),
    ("5000.00", "10000000000.01"),
    ("5000.00", "-10000000000.01"),
    (`"gold":0.000`, `"gold":100000.001`),
    (`"gold":0.000`, `"gold":-100000.001`),
  ]
  for (saved, edited) in edits {
    tab.reload()
    offer_backup(tab, text.replace(saved, edited))
    expect is_refused(tab) and tab.downloads().size <= 1
    expect totals(tab) == ["0.000 g", "₹5,000.00", "0.000 g", "₹0.00"]
  }

  restore(tab, text.replace("5000.00", "10000000000.00").replace(`"gold":0.000`, `"gold":-100000`))
  expect totals(tab) == ["0.000 g", "₹10,00,00,00,000.00", "100000.000 g", "₹0.00"]
}

test "a later bill may open with more than the fields take, since that was carried" {
  set_time_limit(120s)
  tab = open_tab("/")
  start_bill(tab, [("Customer", "Shah"), ("Opening fine gold", "100000")])
  clerk.add_line(tab, "Add ornament", [("Gross weight", "1"), ("Purity", "100")])
  start_bill(tab, [("Customer", "Shah")])
  restore(tab, back_up(tab))
  expect totals(tab)[0] == "100001.000 g" and tab.downloads().size == 2
}
