import test_tabs { BrowserTab, css, open_blank_tab, open_tab, wait }
import ../clerk { add_line, change_line, closing, enter_price, fill, sample_closing }

with test_tabs

test "a converted portion keeps its rate when the day's price changes" {
  tab = open_tab("/")
  enter_price(tab, "150000")
  expect closing(tab) == sample_closing and tab.texts(css(".estimate b")) == ["₹3,76,680.00"]
  add_line(tab, "Convert gold", [("Fine gold to convert", "5")])
  before = tab.texts(css(".sheet"))
  expect closing(tab) == ["20.112 g", "₹2,44,058.00"]

  enter_price(tab, "100000")
  expect tab.texts(css(".sheet")) == before and tab.texts(css(".estimate b")) == ["₹2,01,120.00"]

  tab.reload()
  tab.click("Change 5.000 g at ₹1,50,000 per 10 g")
  fill(tab, [("Fine gold to convert", "6")])
  tab.click("Save")
  expect closing(tab) == ["19.112 g", "₹2,59,058.00"]
}

test "a price that another tab sets doesn't move the rate in an open form" {
  (tab, other) = (open_tab("/"), open_tab("/"))
  enter_price(tab, "150000")
  tab.click("Convert gold")
  enter_price(other, "160000")
  fill(other, [("Today's fineness", "for 995")])
  expect tab.value("Agreed rate") == "1,50,000" and tab.value("Rate's fineness") == "pure"
}

type PriceMove = rises | falls | is_cleared | lapses | changes_fineness

fn move_price(tab: BrowserTab, move: PriceMove) {
  match move {
    :rises => enter_price(tab, "199999.99")
    :falls => enter_price(tab, "90000")
    :is_cleared => enter_price(tab, "")
    :lapses => wait(24h)
    :changes_fineness => fill(tab, [("Today's fineness", "for 995")])
  }
}

test "an agreed rate outlasts any move in the price, before its form is opened or while it's open" {
  move = each(PriceMove.all)
  is_open_first = each(true, false)
  (tab, other) = (open_tab("/"), open_tab("/"))
  enter_price(other, "150000")
  add_line(tab, "Convert gold", [("Fine gold to convert", "5"), ("Agreed rate", "140000.50")])

  if not is_open_first { move_price(other, move) }
  tab.click("Change 5.000 g at ₹1,40,000.50 per 10 g")
  if is_open_first { move_price(other, move) }

  // None of the form's other controls may bring the day's price in.
  fill(tab, [("Measured in", "rupees' worth"), ("Fine gold to convert", "1000")])
  for share in ["A quarter", "All 25.112 g", "Half"] { tab.click(share) }
  tab.click("Save")
  expect tab.texts(css("[data-section=conversions] .title")) == [
    "20.000 g at ₹1,41,800 per 10 g",
    "10.000 g at ₹1,42,250 per 10 g",
    "12.556 g at ₹1,40,000.50 per 10 g",
  ]
  expect closing(other) == ["12.556 g", "₹3,44,842.63"]
}

test "today's price lapses at midnight in Mumbai" {
  tab = open_blank_tab()
  tab.set_time_zone("Asia/Kolkata")
  tab.visit("/")  // It's 14:30 there.
  enter_price(tab, "150000")
  wait(9h + 28m)
  expect tab.value("Today's price") == "1,50,000"
  wait(3m)
  expect tab.value("Today's price") == ""
}

test "yesterday's price isn't offered as today's" {
  tab = open_tab("/")
  enter_price(tab, "150000")
  wait(24h)
  expect tab.value("Today's price") == ""
  expect tab.attribute("Today's price", "placeholder") == "was 1,50,000"
  tab.click("Convert gold")
  expect tab.value("Agreed rate") == ""
}

test "a price that can't be read is turned down" {
  tab = open_tab("/")
  enter_price(tab, "150000")
  enter_price(tab, "1.5 lakh")
  expect tab.has_text(css(".toast"), "Today's price wasn't changed.")
  expect tab.value("Today's price") == "1,50,000"
}

test "today's fineness is in the estimate and a new conversion, which then keeps it" {
  tab = open_tab("/")
  expect tab.value("Today's fineness") == "pure"
  fill(tab, [("Today's price", "142500"), ("Today's fineness", "for 995")])
  expect tab.value("Today's price") == "1,42,500"
  expect tab.texts(css(".estimate b")) == ["₹3,59,644.22"]
  add_line(tab, "Convert gold", [("Fine gold to convert", "10")])
  expect tab.texts(css("[data-section=conversions] .money"))[2] == "₹1,43,216.08"
  before = tab.texts(css(".sheet"))

  fill(tab, [("Today's fineness", "for pure")])
  enter_price(tab, "150000")
  tab.reload()
  expect tab.texts(css(".sheet")) == before and tab.texts(css(".estimate b")) == ["₹2,26,680.00"]
  change_line(tab, "10.000 g at ₹1,42,500 per 10 g for 995", [("Fine gold to convert", "5")])
  expect tab.texts(css("[data-section=conversions] .money"))[2] == "₹71,608.04"
  expect tab.is_visible("Change 5.000 g at ₹1,42,500 per 10 g for 995")
}

test "the fineness outlasts the price, and choosing another doesn't bring that back" {
  tab = open_tab("/")
  fill(tab, [("Today's fineness", "for 995")])
  enter_price(tab, "150000")
  move_price(tab, each(PriceMove.lapses, :is_cleared))
  tab.reload()
  tab.click("Convert gold")
  expect tab.value("Agreed rate") == "" and tab.value("Rate's fineness") == "gold_995"
  tab.click("Cancel")

  expect tab.value("Today's fineness") == "gold_995"
  fill(tab, [("Today's fineness", "for 999")])
  expect tab.value("Today's price") == "" and tab.count(css(".estimate b")) == 0
}
