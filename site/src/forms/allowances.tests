// An ornament's wastage and old gold's melting loss, from the form to the sheet and the message.
import test_tabs { BrowserTab, css, open_tab }
import ../clerk { add_line, change_line, choose, closing, complaints, fill, preview, start_bill }

with test_tabs

fn shahs_bill() -> BrowserTab {
  tab = open_tab("/")
  start_bill(tab, [("Customer", "Shah")])
  tab
}

test "wastage is owed as gold beside the true purity, and never on stones" {
  set_time_limit(120s)
  tab = shahs_bill()
  tab.click("Add ornament")
  fill(tab, [("Gross weight", "100"), ("Purity", "22K"), ("Wastage", "4")])
  expect tab.texts(css(".preview .gold dt"))[2..] == ["Pure content", "Wastage at 4%", "Fine gold"]
  expect preview(tab)[..5] == ["0.000 g", "100.000 g at 91.60%", "91.600 g", "4.000 g", "95.600 g"]
  tab.click("Add to the bill")
  expect tab.texts(css(".line .weight")) == ["100.000", "–", "100.000", "91.60%"]
  expect tab.texts(css(".line .working"))
    == ["Pure content 100.000 g × 91.60% = 91.600 g", "Wastage 100.000 g × 4% = 4.000 g"]
  expect closing(tab) == ["95.600 g", "₹0.00"]
  expect tab.texts(css(".gold-card dd")) == ["0.000 g", "95.600 g", "95.600 g"]

  tab.click("Change Ornament")
  tab.click("Add stones")
  fill(tab, [
    ("Gross weight", "105"), ("Stone 1 weight", "25"), ("Stone 1 price", "1,000"),
    ("Making charge", "50"),
  ])
  tab.click("Save")
  expect closing(tab) == ["95.600 g", "₹30,000.00"]
}

test "a wastage that's out of range is refused at its field" {
  set_time_limit(120s)
  tab = open_tab("/")
  tab.click("Change Diamond ring")
  for wrong in ["25.01", "−1", "4.125"] {
    fill(tab, [("Wastage", wrong)])
    tab.click("Save")
    expect tab.texts(css("label:has([aria-label=Wastage]) + [role=alert]"))
      == ["Enter a percent from 0 to 25, such as 4 or 1.75."]
    expect tab.is_focused("Wastage") and closing(tab) == clerk.sample_closing
  }
}

test "wastage that has been converted can be raised, but not lowered" {
  set_time_limit(120s)
  tab = shahs_bill()
  add_line(tab, "Add ornament", [("Gross weight", "100"), ("Purity", "22K"), ("Wastage", "4")])
  add_line(tab, "Convert gold", [("Fine gold to convert", "95.6"), ("Agreed rate", "142500")])
  expect closing(tab) == ["0.000 g", "₹13,62,300.00"]
  change_line(tab, "Ornament", [("Wastage", "3")])
  expect complaints(tab)[0].starts_with("That would leave 1.000 g more converted")
  fill(tab, [("Wastage", "5")])
  tab.click("Save")
  expect closing(tab) == ["1.000 g", "₹13,62,300.00"]
}

test "a message shows the pure content and the wastage" {
  tab = open_tab("/")
  change_line(tab, "Temple necklace", [("Wastage", "4")])
  expect closing(tab) == ["28.341 g", "₹1,69,058.00"]
  choose(tab, "Copy as a message")
  lines = (tab.copied() else "").lines()
  expect lines[6..10] == [
    "• Temple necklace (80.720 g net at 91.60%): 77.169 g, ₹78,008.00",
    "   Pure content 80.720 g × 91.60% = 73.940 g",
    "   Wastage 80.720 g × 4% = 3.229 g",
    "• Diamond ring (5.960 g net at 75.00%): 4.470 g, ₹57,200.00",
  ]
}
