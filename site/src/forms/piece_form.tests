import test_tabs { css, open_tab }
import ../clerk { add_line, carry_forward, closing, complaints, fill, preview, sample_closing }

with test_tabs

test "an ornament is worked out as it's typed, and then added to both totals" {
  set_time_limit(120s)  // It runs in Chromium.
  tab = open_tab("/")
  tab.click("Add ornament")
  fill(tab, [
    ("Description", "Jhumka"), ("Gross weight", "21"), ("Purity", "22K"), ("Making charge", "500"),
  ])
  tab.click("Add stones")
  expect tab.is_focused("Stone 1")
  fill(tab, [("Stone 1 weight", "5"), ("Stone 1 price", "1,200")])
  expect preview(tab)
    == ["1.000 g", "20.000 g at 91.60%", "18.320 g", "₹6,000.00", "₹10,000.00", "₹16,000.00"]

  fill(tab, [
    ("Stone 1 unit", "g"), ("Stone 1 is priced", "in all"), ("Making is charged", "in all"),
  ])
  expect preview(tab)
    == ["5.000 g", "16.000 g at 91.60%", "14.656 g", "₹1,200.00", "₹500.00", "₹1,700.00"]
  tab.double_click("Add to the bill")
  expect closing(tab) == ["39.768 g", "₹1,70,758.00"]
  expect tab.is_visible("Stones 5.000 g, ₹1,200.00 the lot")
}

test "a mistake is pointed out at its field, and the rest of the form is kept" {
  set_time_limit(120s)  // It runs in Chromium.
  tab = open_tab("/")
  add_line(tab, "Add ornament", [("Gross weight", "10"), ("Purity", "22")])
  expect complaints(tab) == ["Karats or percent? Write 22K or 22%."]
  expect tab.is_focused("Purity") and closing(tab) == sample_closing
  fill(tab, [("Purity", "22K")])
  expect complaints(tab).is_empty()
  tab.press("enter")
  expect closing(tab) == ["34.272 g", "₹1,69,058.00"]
}

test "a form that's abandoned changes nothing, and leaves nothing in the next" {
  tab = open_tab("/")
  tab.click("Change Diamond ring")
  fill(tab, [("Gross weight", "60")])
  tab.press("escape")
  expect closing(tab) == sample_closing
  tab.click("Add ornament")
  expect tab.value("Gross weight") == "" and tab.count(css(".stone")) == 0
}

test "taking out the first of two stones keeps the second, and the line keeps its place" {
  tab = open_tab("/")
  tab.click("Change Temple necklace")
  tab.click("Remove stone 1")
  expect tab.value("Stone 1") == "Pearls"
  tab.click("Save")
  expect tab.texts(css(".line .gold"))[0] == "76.230 g"
  expect closing(tab) == ["27.402 g", "₹1,48,183.00"]
}

test "old gold settles what's outstanding, but not what's already converted" {
  tab = open_tab("/")
  add_line(tab, "Add old gold", [("Gross weight", "30"), ("Purity", "995")])
  expect complaints(tab)[0].starts_with("That would leave 4.738 g more converted")
  fill(tab, [("Gross weight", "20")])
  tab.click("Add to the bill")
  expect closing(tab) == ["5.212 g", "₹1,69,058.00"]
}

test "an ornament can be removed, unless its gold has been converted" {
  tab = open_tab("/")
  tab.click("Change Temple necklace")
  tab.click("Remove from the bill")
  expect complaints(tab)[0].starts_with("That would leave 30.000 g more converted")
  tab.click("Cancel")
  tab.click("Change Diamond ring")
  tab.click("Remove from the bill")
  expect closing(tab) == ["20.642 g", "₹1,11,858.00"]
}

test "stones in old gold come off its weight, and their price is credited in rupees" {
  tab = open_tab("/")
  tab.click("Change Old bangles")
  tab.click("Add stones")
  fill(tab, [("Stone 2 weight", "0.45"), ("Stone 2 price", "2000")])
  expect preview(tab) == ["2.300 g", "40.000 g at 88.50%", "35.400 g", "₹900.00", "₹900.00"]
  tab.click("Save")
  expect closing(tab) == ["25.510 g", "₹1,68,158.00"]
}

test "a piece that's opened and saved untouched is the same, and leaves nothing to undo" {
  tab = open_tab("/")
  before = tab.texts(css(".sheet"))
  for name in ["Temple necklace", "Diamond ring", "Old bangles"] {
    tab.click("Change {name}")
    tab.click("Save")
    expect tab.texts(css(".sheet")) == before and tab.is_disabled("Undo")
  }
}

test "the Purity field suggests purities, and says nothing under one that it hasn't listed" {
  tab = open_tab("/")
  tab.click("Add ornament")
  fill(tab, [("Purity", "99")])
  expect tab.texts(css("[role=option]")) == ["995", "999"]
  for purity in ["22K", "88.5"] {
    fill(tab, [("Purity", purity)])
    expect not tab.has_text(css("dialog"), "No matches")
  }
}

test "21K is 87.5%, in an ornament and in old gold, and is taken as the complaint says" {
  (button, gold) = each(("Add ornament", "33.862 g"), ("Add old gold", "16.362 g"))
  tab = open_tab("/")
  add_line(tab, button, [("Gross weight", "10"), ("Purity", "21")])
  expect complaints(tab) == ["Karats or percent? Write 21K or 21%."]
  fill(tab, [("Purity", "21K")])
  expect preview(tab)[1..3] == ["10.000 g at 87.50%", "8.750 g"]
  tab.click("Add to the bill")
  expect closing(tab)[0] == gold
}

test "karats that have no hallmark are refused, with or without the K, but a percent is taken" {
  tab = open_tab("/")
  add_line(tab, "Add ornament", [("Gross weight", "10")])
  for purity in ["19", "19K", "22.5", "22.5K"] {
    fill(tab, [("Purity", purity)])
    tab.press("enter")
    expect complaints(tab) == [
      "This page doesn't know those karats. Enter a percent with its % sign, or parts in a thousand.",
    ]
  }

  fill(tab, [("Purity", "22.5%")])
  expect preview(tab)[1..3] == ["10.000 g at 22.50%", "2.250 g"]
}

test "an ornament's stones are in carats and charged, and old gold's are in grams and credited" {
  tab = open_tab("/")
  tab.click("Add ornament")
  tab.click("Add stones")
  expect tab.value("Stone 1 unit") == "carats"
  expect tab.is_visible("Stones come off the weight, and are charged in rupees.")
  expect tab.texts(css(".preview .money dt")) == ["Stones", "Making", "Rupees charged"]
  tab.click("Cancel")

  tab.click("Add old gold")
  tab.click("Add stones")
  expect tab.value("Stone 1 unit") == "grams"
  expect tab.is_visible("Lac and thread go here too. Any price is credited in rupees.")
  expect tab.texts(css(".preview .money dt")) == ["Stones", "Rupees credited"]
}

test "metal for gold that's already converted is taken as a credit on the next bill" {
  tab = open_tab("/")
  bar = [("Gross weight", "30"), ("Purity", "995")]
  add_line(tab, "Add old gold", bar)
  expect complaints(tab)[0].starts_with("That would leave 4.738 g more converted")
  tab.click("Cancel")
  carry_forward(tab)
  add_line(tab, "Add old gold", bar)
  expect closing(tab) == ["−4.738 g", "₹1,69,058.00"]
}
