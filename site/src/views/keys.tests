import test_tabs { css, open_tab }
import ../clerk { carry_forward, closing, fill, sample_closing, start_bill }

with test_tabs

test "each key opens its form" {
  tab = open_tab("/")
  forms = [
    ("o", "Ornament"),
    ("g", "Old gold or bullion handed in"),
    ("c", "Convert gold to rupees"),
    ("p", "Payment"),
  ]
  for (key, title) in forms {
    tab.press(key)
    expect tab.texts(css("dialog h2")) == [title]
    expect tab.value(css("input:focus")) == ""
    tab.press("escape")
  }
}

test "a payment is entered, undone and redone from the keyboard" {
  tab = open_tab("/")
  tab.press("p")
  fill(tab, [("Amount", "58")])
  tab.press("enter")
  tab.press("ctrl+z")
  expect closing(tab) == sample_closing
  tab.press("ctrl+shift+z")
  expect closing(tab) == ["25.112 g", "₹1,69,000.00"]
}

test "the keys work as soon as a bill is started" {
  tab = open_tab("/")
  start_bill(tab, [("Customer", "Shah")])
  tab.press("o")
  expect tab.texts(css("dialog h2")) == ["Ornament"]
}

test "the keys do nothing on a closed bill" {
  tab = open_tab("/")
  carry_forward(tab)
  tab.click("Brought from bill 1")
  tab.press("o")
  expect tab.count(css("dialog h2")) == 0
}
