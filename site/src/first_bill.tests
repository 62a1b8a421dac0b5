// The worked example in README.md, step by step. Change the two together.
import test_tabs { open_tab }
import ./clerk { add_line, closing, enter_price, fill, pay, preview, start_bill }

with test_tabs

test "the README's example runs as shown" {
  tab = open_tab("/")
  fill(tab, [("Today's price", "1,42,000"), ("Today's fineness", "for 995")])
  start_bill(tab, [("Customer", "Shah")])
  expect closing(tab) == ["0.000 g", "₹0.00"]

  tab.click("Add ornament")
  fill(tab, [("Gross weight", "50"), ("Purity", "22K")])
  tab.click("Add stones")
  fill(tab, [
    ("Stone 1 weight", "5"), ("Stone 1 price", "1,200"), ("Wastage", "4"), ("Making charge", "300"),
  ])
  expect preview(tab) == [
    "1.000 g", "49.000 g at 91.60%", "44.884 g", "1.960 g", "46.844 g",
    "₹6,000.00", "₹14,700.00", "₹20,700.00",
  ]
  tab.click("Add to the bill")
  expect closing(tab) == ["46.844 g", "₹20,700.00"]

  tab.click("Add old gold")
  fill(tab, [("Gross weight", "20"), ("Purity", "22K"), ("Melting loss", "2")])
  expect preview(tab)[2..5] == ["18.320 g", "−0.366 g", "17.954 g"]
  tab.click("Add to the bill")
  expect closing(tab) == ["28.890 g", "₹20,700.00"]

  add_line(tab, "Convert gold", [("Fine gold to convert", "20")])
  expect tab.is_visible("20.000 g ÷ 0.995 × ₹1,42,000 ÷ 10 = ₹2,85,427.14")
  expect closing(tab) == ["8.890 g", "₹3,06,127.14"]

  pay(tab, "2,00,000")
  expect closing(tab) == ["8.890 g", "₹1,06,127.14"]

  enter_price(tab, "1,50,000")
  expect tab.value("Today's price") == "1,50,000" and closing(tab) == ["8.890 g", "₹1,06,127.14"]
}
