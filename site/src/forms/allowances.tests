// An ornament's wastage and old gold's melting loss, from the form to the sheet and the message.
import test_tabs { BrowserTab, css, open_tab }
import ../clerk {
  add_line, change_line, choose, closing, complaints, fill, preview, sample_closing, start_bill,
}

with test_tabs

fn convert_for_995(tab: BrowserTab, fine: Str) {
  add_line(tab, "Convert gold", [
    ("Fine gold to convert", fine),
    ("Agreed rate", "142500"),
    ("Rate's fineness", "for 995"),
  ])
}

fn shahs_bill() -> BrowserTab {
  tab = open_tab("/")
  start_bill(tab, [("Customer", "Shah")])
  tab
}

test "wastage is owed as gold beside the true purity, and never on stones" {
  tab = shahs_bill()
  tab.click("Add ornament")
  fill(tab, [("Gross weight", "100"), ("Purity", "22K"), ("Wastage", "4")])
  expect tab.texts(css(".preview .gold dt"))[2..] == ["Pure content", "Wastage at 4%", "Fine gold"]
  expect preview(tab)[..5] == ["0.000 g", "100.000 g at 91.60%", "91.600 g", "4.000 g", "95.600 g"]
  tab.click("Add to the bill")
  expect tab.texts(css(".line .weight")) == ["100.000", "–", "100.000", "91.60%"]
  expect tab.texts(css(".line .working"))
    == ["Pure content 100.000 g × 91.60% = 91.600 g", "Wastage 100.000 g × 4% = 4.000 g"]
  expect closing(tab) == ["95.600 g", "₹0.00"]
  expect tab.texts(css(".gold-card dd")) == ["0.000 g", "95.600 g", "95.600 g"]

  tab.click("Change Ornament")
  tab.click("Add stones")
  fill(tab, [
    ("Gross weight", "105"), ("Stone 1 weight", "25"), ("Stone 1 price", "1,000"),
    ("Making charge", "50"),
  ])
  tab.click("Save")
  expect closing(tab) == ["95.600 g", "₹30,000.00"]
}

test "a wastage or a loss that's out of range is refused at its field" {
  tab = open_tab("/")
  (line, field) = each(("Diamond ring", "Wastage"), ("Old bangles", "Melting loss"))
  tab.click("Change {line}")
  for wrong in ["25.01", "−1", "4.125"] {
    fill(tab, [(field, wrong)])
    tab.click("Save")
    expect tab.texts(css("label:has([aria-label='{field}']) + [role=alert]"))
      == ["Enter a percent from 0 to 25, such as 4 or 1.75."]
    expect tab.is_focused(field) and closing(tab) == sample_closing
  }
}

test "wastage that has been converted can be raised, but not lowered" {
  tab = shahs_bill()
  add_line(tab, "Add ornament", [("Gross weight", "100"), ("Purity", "22K"), ("Wastage", "4")])
  convert_for_995(tab, "95.6")
  expect closing(tab) == ["0.000 g", "₹13,69,145.73"]
  change_line(tab, "Ornament", [("Wastage", "3")])
  expect complaints(tab)[0].starts_with("That would leave 1.000 g more converted")
  fill(tab, [("Wastage", "5")])
  tab.click("Save")
  expect closing(tab) == ["1.000 g", "₹13,69,145.73"]
}

test "a melting loss comes off the gold that's credited" {
  tab = open_tab("/")
  tab.click("Change Old bangles")
  fill(tab, [("Melting loss", "2%")])
  expect tab.texts(css(".preview .gold dt"))[2..]
    == ["Pure content", "Melting loss at 2%", "Fine gold"]
  expect preview(tab)[..5] == ["1.850 g", "40.450 g at 88.50%", "35.798 g", "−0.716 g", "35.082 g"]
  tab.click("Save")
  expect tab.texts(css("[data-section=old_gold] :is(.working, .weight, .gold)")) == [
    "Pure content 40.450 g × 88.50% = 35.798 g",
    "Melting loss 35.798 g × 2% = 0.716 g",
    "Lac 1.850 g, not priced",
    "42.300",
    "1.850",
    "40.450",
    "88.50%",
    "−35.082 g",
  ]
  expect tab.texts(css(".gold-card dd"))
    == ["35.082 g", "20.000 g", "10.000 g", "25.828 g", "90.910 g"]
}

test "old gold that the shop has paid for can't be given a melting loss" {
  tab = shahs_bill()
  add_line(tab, "Add old gold", [("Gross weight", "10"), ("Purity", "24K")])
  convert_for_995(tab, "9.99")
  change_line(tab, "Old gold", [("Melting loss", "1")])
  expect complaints(tab)[0].starts_with("That would leave 0.100 g more converted")
  expect closing(tab) == ["0.000 g", "−₹1,43,072.86"]
}

test "a message shows each pure content, with its wastage or its loss" {
  tab = open_tab("/")
  change_line(tab, "Temple necklace", [("Wastage", "4")])
  expect closing(tab) == ["28.341 g", "₹1,69,058.00"]
  change_line(tab, "Old bangles", [("Melting loss", "2")])
  expect closing(tab) == ["29.057 g", "₹1,69,058.00"]
  choose(tab, "Copy as a message")
  lines = (tab.copied() else "").lines()
  expect lines[6..15] == [
    "• Temple necklace (80.720 g net at 91.60%): 77.169 g, ₹78,008.00",
    "   Pure content 80.720 g × 91.60% = 73.940 g",
    "   Wastage 80.720 g × 4% = 3.229 g",
    "• Diamond ring (5.960 g net at 75.00%): 4.470 g, ₹57,200.00",
    "",
    "Gold handed in",
    "• Old bangles (40.450 g net at 88.50%): −35.082 g",
    "   Pure content 40.450 g × 88.50% = 35.798 g",
    "   Melting loss 35.798 g × 2% = 0.716 g",
  ]
}
