import test_tabs { css, open_tab }
import ../clerk {
  add_line, carry_forward, chain, change_line, choose, fill, sample_closing, set_letterhead,
  shah_takes, start_bill,
}

with test_tabs

test "the printed bill has the letterhead and both balances, and nothing about the day's price" {
  set_time_limit(120s)  // It runs in Chromium.
  tab = open_tab("/")
  fill(tab, [("Today's price", "150000")])
  set_letterhead(tab, [("Shop's name", "Kalbadevi Gold"), ("Address and phone", "Zaveri Bazaar")])

  screen_only = [css(".estimate b"), "Add ornament", "Print", "All bills"]
  expect screen_only.all(target => tab.is_visible(target))
  tab.set_printing(true)
  expect not screen_only.any(target => tab.is_visible(target))
  expect tab.texts(css(".letterhead p")) == ["Kalbadevi Gold", "Zaveri Bazaar"]
  expect tab.texts(css(".balance strong")) == sample_closing
  expect tab.is_visible("Temple necklace") and tab.is_visible("Customer's signature")
}

test "a bill is copied as a message" {
  tab = open_tab("/")
  choose(tab, "Copy as a message")
  expect tab.copied() == """
    Bill 1, 1 Mar 2027
    Mehta Jewellers, Dadar

    Opening balance: 12.500 g, ₹8,000.00

    Ornaments
    • Temple necklace (80.720 g net at 91.60%): 73.940 g, ₹78,008.00
    • Diamond ring (5.960 g net at 75.00%): 4.470 g, ₹57,200.00

    Gold handed in
    • Old bangles (40.450 g net at 88.50%): −35.798 g

    Converted to rupees
    • 20.000 g at ₹1,41,800 per 10 g: −20.000 g, ₹2,83,600.00
    • 10.000 g at ₹1,42,250 per 10 g: −10.000 g, ₹1,42,250.00

    Payments
    • Bank transfer: −₹4,00,000.00

    Fine gold · Customer owes: 25.112 g
    Rupees · Customer owes: ₹1,69,058.00
    """
}

test "a closed bill says where its balances went, on the sheet and in a message" {
  note = "Both balances were carried to bill 2, and are to be settled there."
  tab = open_tab("/")
  carry_forward(tab)
  expect not tab.is_visible(note)
  tab.click("Brought from bill 1")
  choose(tab, "Copy as a message")
  expect tab.is_visible(note) and (tab.copied() else "").ends_with(note)
}

test "each balance says who owes it, when one is the shop's and the other the customer's" {
  tab = open_tab("/")
  start_bill(tab, [
    ("Customer", "Shah"), ("Opening fine gold", "3"), ("Who owes the gold", "shop owes"),
    ("Opening rupees", "10042"),
  ])
  add_line(tab, "Convert gold", [("Fine gold to convert", "1"), ("Agreed rate", "100000")])
  expect tab.is_visible("The shop pays for gold in the customer's credit")

  balances: List<Text> = ["Fine gold · Shop owes", "2.000 g", "Rupees · Customer owes", "₹42.00"]
  expect tab.texts(css(".balance :is(.caption, strong)")) == balances
  expect tab.texts(css("aside header > *")) == balances
  choose(tab, "Copy as a message")
  expect (tab.copied() else "").ends_with(
    "Fine gold · Shop owes: 2.000 g\nRupees · Customer owes: ₹42.00"
  )

  tab.resize(360, 740)
  expect tab.texts(css(".strip p > *")) == ["Shop owes", "2.000 g", "Customer owes", "₹42.00"]
}

test "a line's figures stay level with the first line of a title that wraps" {
  set_time_limit(120s)  // It runs in Chromium.
  tab = open_tab("/")
  tab.click("Change Old bangles")
  fill(tab, [("Description", "Old bangles, chains and rings ".repeat(4))])
  tab.click("Save")
  for (width, is_printing) in [(1280, false), (360, false), (720, true)] {
    tab.resize(width, 900)
    tab.set_printing(is_printing)
    title = tab.bounding_box(css("[data-section=old_gold] .title"))
    figure = tab.bounding_box(css("[data-section=old_gold] .gold span"))
    expect title.height > 2.0 * figure.height and (figure.y - title.y).abs() < 4.0
  }
}

test "the ornaments and the gold handed in end with their total weights, and any wastage or loss" {
  set_time_limit(120s)  // It runs in Chromium.
  tab = open_tab("/")
  weights: List<Text> = ["92.550", "5.870", "86.680", "", "42.300", "1.850", "40.450", ""]
  expect tab.texts(css(".weights .weight")) == weights and tab.count(css(".allowance")) == 0

  change_line(tab, "Temple necklace", [("Wastage", "4")])
  change_line(tab, "Old bangles", [("Melting loss", "2")])
  for is_printing in [true, false] {
    tab.set_printing(is_printing)
    expect tab.texts(css(".weights .weight")) == weights
    expect tab.texts(css(".allowance")) == ["Total wastage 3.229 g", "Total melting loss 0.716 g"]
    expect tab.is_visible("Pure content 80.720 g × 91.60% = 73.940 g")
    expect tab.is_visible("Wastage 80.720 g × 4% = 3.229 g")
    expect tab.is_visible("Melting loss 35.798 g × 2% = 0.716 g")
  }

  change_line(tab, "Diamond ring", [("Wastage", "1.5")])
  expect tab.texts(css(".allowance"))[0] == "Total wastage 3.318 g"

  tab.resize(360, 740)
  expect tab.texts(css(".weights .weighing")) == [
    "92.550 g gross, 5.870 g of stones, 86.680 g net",
    "42.300 g gross, 1.850 g of stones, 40.450 g net",
  ]
  expect not tab.overflows_horizontally(css(".bill-table"))

  start_bill(tab, [("Customer", "Shah")])
  expect tab.count(css(".weights")) == 0
}

test "on a phone, each of a line's workings is set in and has a gap above it" {
  set_time_limit(120s)  // It runs in Chromium.
  tab = shah_takes(chain)
  tab.resize(each(390, 844), 800)
  expect tab.texts(css(".working")) == [
    "Pure content 20.000 g × 91.60% = 18.320 g",
    "Wastage 20.000 g × 4% = 0.800 g",
    "Making 20.000 g × ₹50 = ₹1,000.00",
  ]

  var above = tab.bounding_box(css(".line .title"))
  margin = above.x
  for working in tab.bounding_boxes(css(".working")) {
    expect working.x - margin >= 12.0 and working.y - (above.y + above.height) >= 4.0
    above = working
  }

  expect not tab.overflows_horizontally(css("html"))
  expect not tab.overflows_horizontally(css(".bill-table"))
}
