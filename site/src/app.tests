import test_tabs { css, open_tab }

with test_tabs

test "the sample bill shows both totals running down it" {
  tab = open_tab("/")
  expect tab.texts(css(".line .gold"))
    == ["73.940 g", "4.470 g", "−35.798 g", "−20.000 g", "−10.000 g", ""]
  expect tab.texts(css(".line .money"))
    == ["₹78,008.00", "₹57,200.00", "", "₹2,83,600.00", "₹1,42,250.00", "−₹4,00,000.00"]
  expect tab.texts(css(".total .gold"))
    == ["12.500 g", "90.910 g", "55.112 g", "25.112 g", "25.112 g"]
  expect tab.texts(css(".total .money"))
    == ["₹8,000.00", "₹1,43,208.00", "₹1,43,208.00", "₹5,69,058.00", "₹1,69,058.00"]
  expect tab.texts(css("[data-section=old_gold] .weight"))
    == ["42.300", "1.850", "40.450", "88.50%"]
}

test "the bill ends with both balances, in figures and in words" {
  tab = open_tab("/")
  expect tab.texts(css(".balance > *")) == [
    "Fine gold · Customer owes",
    "25.112 g",
    "twenty-five grams and one hundred twelve milligrams",
    "Rupees · Customer owes",
    "₹1,69,058.00",
    "one lakh sixty-nine thousand fifty-eight rupees",
  ]
}
