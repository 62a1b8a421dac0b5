import test_tabs { css, open_tab }
import ./clerk { closing, pay, sample_closing, start_bill }

with test_tabs

test "the sample bill shows both totals running down it" {
  tab = open_tab("/")
  expect tab.texts(css(".line .gold"))
    == ["73.940 g", "4.470 g", "−35.798 g", "−20.000 g", "−10.000 g", ""]
  expect tab.texts(css(".line .money"))
    == ["₹78,008.00", "₹57,200.00", "", "₹2,83,600.00", "₹1,42,250.00", "−₹4,00,000.00"]
  expect tab.texts(css(".total .gold"))
    == ["12.500 g", "90.910 g", "55.112 g", "25.112 g", "25.112 g"]
  expect tab.texts(css(".total .money"))
    == ["₹8,000.00", "₹1,43,208.00", "₹1,43,208.00", "₹5,69,058.00", "₹1,69,058.00"]
  expect tab.texts(css("[data-section=old_gold] .weight"))
    == ["42.300", "1.850", "40.450", "88.50%"]
}

test "the bill ends with both balances, in figures and in words" {
  tab = open_tab("/")
  expect tab.texts(css(".balance > *")) == [
    "Fine gold · Customer owes",
    "25.112 g",
    "Twenty-five grams and one hundred twelve milligrams",
    "Rupees · Customer owes",
    "₹1,69,058.00",
    "One lakh sixty-nine thousand fifty-eight rupees",
  ]
}

test "the gold that was owed is accounted for in a bar, a list and a sentence" {
  tab = open_tab("/")
  expect tab.texts(css(".gold-card dt")) == [
    "Settled in metal",
    "Converted at ₹1,41,800",
    "Converted at ₹1,42,250",
    "Outstanding",
    "The customer owed",
  ]
  expect tab.texts(css(".gold-card dd"))
    == ["35.798 g", "20.000 g", "10.000 g", "25.112 g", "90.910 g"]
  for index, width in ["39.4%", "22%", "11%", "27.6%"] {
    style = tab.attribute(css(".gold-bar > :nth-child({index + 1})"), "style") else ""
    expect style.contains("width: {width}")
  }

  expect tab.is_visible(
    "Of the 90.910 g of fine gold that the customer owed, 35.798 g is settled in metal, 30.000 g is converted to rupees and 25.112 g is outstanding."
  )
}

test "the rupee balance is broken into opening, making, stones, gold and payments" {
  tab = open_tab("/")
  expect tab.texts(css(".rupee-card dd"))
    == ["₹8,000.00", "₹56,968.00", "₹78,240.00", "₹4,25,850.00", "−₹4,00,000.00"]
  expect tab.texts(css("aside output")) == ["25.112 g", "₹1,69,058.00"]
}

test "a bill has an address of its own, which outlasts a reload" {
  tab = open_tab("/")
  expect tab.address() == "/?account=sample&bill=1"
  tab.reload()
  expect tab.texts(css("aside output")) == ["25.112 g", "₹1,69,058.00"]
  tab.visit("/?account=sample&bill=2")
  expect tab.is_visible("That bill isn't here")
}

test "a saved bill that settles gold twice isn't believed" {
  tab = open_tab("/")
  saved = tab.stored_file("accounts/sample") else panic("the sample is saved")
  tab.store_file("accounts/sample", saved.text().replace(`"fine":20.000`, `"fine":50.000`).bytes)
  tab.reload()
  expect tab.is_visible("1 saved account couldn't be read, so some bills are missing.")
  expect tab.is_visible("That bill isn't here")
}

test "an empty bill says what each section lacks" {
  tab = open_tab("/")
  start_bill(tab, [("Customer", "Shah")])
  expect tab.count(css(".nothing")) == 4 and tab.is_visible("No money paid.")
  pay(tab, "5")
  expect tab.count(css(".nothing")) == 3 and not tab.is_visible("No money paid.")
}

test "a bill that's longer than a table's page shows every line" {
  set_time_limit(120s)  // It types 24 lines.
  tab = open_tab("/")
  for _ in 0..24 { pay(tab, "1") }
  expect tab.count(css(".line")) == 30 and closing(tab) == ["25.112 g", "₹1,69,034.00"]
}

test "the bill, its forms and the list fit a phone, with both balances in view" {
  set_time_limit(120s)  // It runs in Chromium.
  tab = open_tab("/")
  tab.resize(360, 740)
  expect tab.texts(css(".strip b")) == sample_closing
  expect tab.bounding_box(css(".strip")).y < 740.0
  expect not tab.overflows_horizontally(css("html"))
  expect not tab.overflows_horizontally(css(".bill-table"))
  tab.click("Change Temple necklace")
  expect not tab.overflows_horizontally(css("dialog"))
  tab.press("escape")
  tab.click("All bills")
  expect not tab.overflows_horizontally(css("html"))
}

test "clicking and typing at random never breaks the page" {
  set_time_limit(120s)  // It takes 150 steps in Chromium.
  open_tab("/").run_random_steps(150)
}
