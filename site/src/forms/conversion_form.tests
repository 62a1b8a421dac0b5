import test_tabs { BrowserTab, css, open_tab }
import ../clerk {
  add_line, chain, change_line, choose, closing, complaints, fill, pay, preview, shah_takes,
  start_bill,
}

with test_tabs

test "all that's outstanding can be converted, and then no more" {
  tab = open_tab("/")
  add_line(tab, "Convert gold", [("Fine gold to convert", "25.113"), ("Agreed rate", "1,50,000")])
  expect complaints(tab) == ["Only 25.112 g is outstanding."]
  tab.click("A quarter")
  expect tab.value("Fine gold to convert") == "6.278"
  tab.click("Half")
  expect preview(tab)
    == ["25.112 g", "−12.556 g", "12.556 g", "₹1,69,058.00", "₹1,88,340.00", "₹3,57,398.00"]
  tab.click("All 25.112 g")
  tab.click("Add to the bill")
  expect closing(tab) == ["0.000 g", "₹5,45,738.00"]
  expect tab.texts(css(".balance.gold .caption")) == ["Fine gold · Settled"]
  expect tab.count(css(".gold-bar [data-fate=outstanding]")) == 0

  add_line(tab, "Convert gold", [("Fine gold to convert", "0.001"), ("Agreed rate", "1,50,000")])
  expect complaints(tab) == ["No gold is outstanding on this bill."]
}

test "a portion can be as much as a sum of money pays for" {
  tab = open_tab("/")
  add_line(tab, "Convert gold", [
    ("Measured in", "rupees' worth"),
    ("Fine gold to convert", "2,00,000"),
    ("Agreed rate", "142500"),
  ])
  expect closing(tab) == ["11.077 g", "₹3,69,056.75"]
}

fn convert_sum(tab: BrowserTab, sum: Str, rate: Str, fineness: Str) {
  add_line(tab, "Convert gold", [
    ("Measured in", "rupees' worth"),
    ("Fine gold to convert", sum),
    ("Agreed rate", rate),
    ("Rate's fineness", fineness),
  ])
}

test "the page's own price for some gold buys all of it, and a paisa less doesn't" {
  tab = shah_takes(chain)
  convert_sum(tab, "2,72,868.33", "1,42,000", "for 995")
  expect tab.texts(css("[data-section=conversions] :is(.gold, .money)"))
    == ["−19.119 g", "₹2,72,854.07"]
  tab.click("Undo")

  convert_sum(tab, "2,72,868.34", "1,42,000", "for 995")
  expect tab.texts(css("[data-section=conversions] .gold")) == ["−19.120 g"]
  pay(tab, "2,73,868.34")
  expect closing(tab) == ["0.000 g", "₹0.00"]
}

test "so does its price at a rate for 999" {
  tab = open_tab("/")
  convert_sum(tab, "1,42,142.14", "1,42,000", "for 999")
  expect tab.texts(css("[data-section=conversions] :is(.gold, .money)"))[4..]
    == ["−10.000 g", "₹1,42,142.14"]
}

test "a sum has to pay for at least a milligram" {
  tab = open_tab("/")
  convert_sum(tab, "14.19", "1,42,000", "for pure")
  expect complaints(tab) == ["That has to pay for between 0.001 g and 100 kg."]
  fill(tab, [("Fine gold to convert", "14.20")])
  tab.click("Add to the bill")
  expect closing(tab) == ["25.111 g", "₹1,69,072.20"]
}

test "a conversion that's being changed may use its own gold again" {
  tab = open_tab("/")
  tab.click("Change 10.000 g at ₹1,42,250 per 10 g")
  tab.click("All 35.112 g")
  tab.click("Save")
  expect tab.texts(css("[data-section=conversions] .money")) == ["₹2,83,600.00", "₹4,99,468.20"]
}

test "the shop pays for gold that's handed in beyond what was owed" {
  tab = open_tab("/")
  for line in ["10.000 g at ₹1,42,250", "20.000 g at ₹1,41,800"] {
    tab.click("Change {line} per 10 g")
    tab.click("Remove from the bill")
  }

  add_line(tab, "Add old gold", [("Gross weight", "60"), ("Purity", "100")])
  expect tab.texts(css(".balance.gold :is(.caption, strong)"))
    == ["Fine gold · Shop owes", "4.888 g"]
  add_line(tab, "Convert gold", [("Fine gold to convert", "4"), ("Agreed rate", "140000")])
  expect closing(tab) == ["−0.888 g", "−₹3,12,792.00"]
  expect tab.texts(css(".gold-card dd")) == ["90.910 g", "4.000 g", "0.888 g", "95.798 g"]
  expect tab.is_visible("The shop owed")
  expect tab.has_text(css(".sheet"), "Of the 95.798 g of fine gold that the shop owed, 90.910 g is")
}

test "a rate is for pure, 999 or 995 gold, and is shown with its fineness unless that's pure" {
  set_time_limit(120s)  // It runs in Chromium.
  tab = open_tab("/")
  start_bill(tab, [("Customer", "Shah"), ("Opening fine gold", "100")])
  add_line(tab, "Convert gold", [("Fine gold to convert", "100"), ("Agreed rate", "1,42,500")])
  expect closing(tab) == ["0.000 g", "₹14,25,000.00"]
  change_line(tab, "100.000 g at ₹1,42,500 per 10 g", [("Rate's fineness", "for 999")])
  expect closing(tab) == ["0.000 g", "₹14,26,426.43"]
  change_line(tab, "100.000 g at ₹1,42,500 per 10 g for 999", [("Rate's fineness", "for 995")])
  expect closing(tab) == ["0.000 g", "₹14,32,160.80"]

  change_line(tab, "100.000 g at ₹1,42,500 per 10 g for 995", [
    ("Measured in", "rupees' worth"),
    ("Fine gold to convert", "2,00,000"),
  ])
  expect closing(tab) == ["86.036 g", "₹1,99,986.93"]
  expect tab.texts(css(".gold-card dt"))[1] == "Converted at ₹1,42,500 for 995"
  choose(tab, "Copy as a message")
  expect (tab.copied() else "").lines()[6]
    == "• 13.964 g at ₹1,42,500 per 10 g for 995: −13.964 g, ₹1,99,986.93"
  tab.set_printing(true)
  expect tab.texts(css(".line :is(.title, .working)")) == [
    "13.964 g at ₹1,42,500 per 10 g for 995",
    "13.964 g ÷ 0.995 × ₹1,42,500 ÷ 10 = ₹1,99,986.93",
  ]
}
