// Taking back one of the shop's own pieces as old gold.
import random
import test_tabs { BrowserTab, css, open_tab, role }
import ../clerk {
  add_line, carry_forward, chain, change_line, closing, complaints, fill, preview, shah_takes,
  start_bill,
}

with test_tabs

const coin: List<(Str, Str)> = [("Description", "Coin"), ("Gross weight", "10"), ("Purity", "24K")]

fn has_the_field(tab: BrowserTab) -> Bool { tab.is_visible(role(:field, "Bought from us")) }

// Opens the list, and returns its entries.
fn listed(tab: BrowserTab) -> List<Text> {
  tab.click(role(:field, "Bought from us"))
  tab.texts(css("[role=option]"))
}

fn pick(tab: BrowserTab, name: Str) {
  tab.click(role(:field, "Bought from us"))
  tab.click(css("[role=option] .name", text: name))
}

fn filled_in(tab: BrowserTab) -> List<Text> {
  ["Description", "Gross weight", "Purity"].map(label => tab.value(role(:field, label)))
}

fn add_lac(tab: BrowserTab, row: Int, grams: Str) {
  tab.click("Add stones")
  fill(tab, [("Stone {row}", "Lac"), ("Stone {row} weight", grams)])
}

// Each row's name, weight and price.
fn stones(tab: BrowserTab) -> List<(Text, Text, Text)> {
  List.filled_by(tab.count(css(".stone")), i => {
    row = "Stone {i + 1}"
    (tab.value(role(:field, row)), tab.value("{row} weight"), tab.value("{row} price"))
  })
}

fn handed_in(tab: BrowserTab) -> List<Text> { tab.texts(css("[data-section=old_gold] .gold")) }

test "a piece from an earlier bill comes back without its wastage or making" {
  tab = shah_takes(chain)
  expect closing(tab) == ["19.120 g", "₹1,000.00"]
  earlier = tab.texts(css(".line"))
  carry_forward(tab)
  tab.click("Add old gold")
  expect listed(tab) == ["Chain 20.000 g · bill 2"]
  pick(tab, "Chain")
  expect filled_in(tab) == ["Chain", "20.000", "91.60%"]
  tab.click("Add to the bill")
  expect handed_in(tab) == ["−18.320 g"] and closing(tab) == ["0.800 g", "₹1,000.00"]

  tab.click("Brought from bill 2")
  expect tab.texts(css(".line")) == earlier and closing(tab) == ["19.120 g", "₹1,000.00"]
  tab.click("Carried to bill 3")
  tab.click("Undo")
  expect handed_in(tab).is_empty() and closing(tab) == ["19.120 g", "₹1,000.00"]
}

test "a melting loss outlasts a choice, and the weight can be typed over" {
  tab = shah_takes(chain)
  carry_forward(tab)
  tab.click("Add old gold")
  fill(tab, [("Melting loss", "2")])
  pick(tab, "Chain")
  fill(tab, [("Gross weight", "19.950")])
  expect preview(tab)[2..5] == ["18.274 g", "−0.365 g", "17.909 g"]
  tab.click("Add to the bill")
  expect handed_in(tab) == ["−17.909 g"] and closing(tab) == ["1.211 g", "₹1,000.00"]
}

test "the list is newest bill first, narrows as it's typed, and keeps what has been chosen" {
  tab = shah_takes(chain)
  add_line(tab, "Add ornament", [
    ("Description", "Kada"), ("Gross weight", "35.5"), ("Purity", "22K"),
  ])
  carry_forward(tab)
  add_line(tab, "Add ornament", coin)
  entries: List<Text> = [
    "Coin 10.000 g · bill 3",
    "Chain 20.000 g · bill 2",
    "Kada 35.500 g · bill 2",
  ]
  tab.click("Add old gold")
  expect listed(tab) == entries
  fill(tab, [("Bought from us", "kA")])
  expect tab.texts(css("[role=option]")) == ["Kada 35.500 g · bill 2"]
  tab.click(css("[role=option]"))
  expect filled_in(tab) == ["Kada", "35.500", "91.60%"]
  pick(tab, "Coin")
  expect filled_in(tab) == ["Coin", "10.000", "99.90%"]
  tab.click("Add to the bill")
  expect handed_in(tab) == ["−9.990 g"]
  tab.click("Add old gold")
  expect listed(tab) == entries
}

test "the old gold has no tie to its ornament, and no saved line's form has the field" {
  tab = shah_takes(coin)
  tab.click("Add old gold")
  expect has_the_field(tab)
  pick(tab, "Coin")
  tab.click("Add to the bill")
  expect closing(tab) == ["0.000 g", "₹0.00"]

  tab.click(css("[data-section=ornaments] .title"))
  expect not has_the_field(tab)
  fill(tab, [("Gross weight", "12")])
  tab.click("Save")
  tab.reload()
  expect handed_in(tab) == ["−9.990 g"] and closing(tab) == ["1.998 g", "₹0.00"]
  tab.click(css("[data-section=old_gold] .title"))
  expect filled_in(tab) == ["Coin", "10.000", "99.90%"] and not has_the_field(tab)
  tab.click("Cancel")
  tab.click("Add ornament")
  expect not has_the_field(tab)
}

test "another customer is offered only their own ornaments" {
  tab = shah_takes(chain)
  carry_forward(tab)
  tab.click("Add old gold")
  pick(tab, "Chain")
  tab.click("Add to the bill")

  start_bill(tab, [("Customer", "Zaveri")])
  tab.click("Add old gold")
  expect not has_the_field(tab)
  tab.click("Cancel")
  add_line(tab, "Add ornament", coin)
  tab.click("Add old gold")
  expect listed(tab) == ["Coin 10.000 g · bill 4"]
}

test "a piece's stones come back as stones, earn no rupees, and go with the next choice" {
  tab = open_tab("/")
  carry_forward(tab)
  tab.click("Add old gold")
  pick(tab, "Temple necklace")
  expect preview(tab) == ["5.700 g", "80.720 g at 91.60%", "73.940 g", "₹0.00", "₹0.00"]
  fill(tab, [("Stone 1 price", "100")])
  pick(tab, "Diamond ring")
  tab.click("Add to the bill")
  expect tab.texts(css(".working")) == ["Diamonds 0.85 ct, not priced"]
  expect handed_in(tab) == ["−4.470 g"] and closing(tab) == ["20.642 g", "₹1,69,058.00"]
}

test "lac that was typed before a choice isn't credited as gold" {
  tab = shah_takes([("Description", "Kada"), ("Gross weight", "35.5"), ("Purity", "22K")])
  expect closing(tab) == ["32.518 g", "₹0.00"]
  tab.click("Add old gold")
  add_lac(tab, 1, "5")
  pick(tab, "Kada")
  expect stones(tab) == [("Lac", "5", "")]
  tab.click("Add to the bill")
  expect handed_in(tab) == ["−27.938 g"] and closing(tab) == ["4.580 g", "₹0.00"]
}

test "lac stays after each piece's own stones, which go even if they've been edited" {
  tab = open_tab("/")
  carry_forward(tab)
  tab.click("Add old gold")
  add_lac(tab, 1, "1")
  pick(tab, "Temple necklace")
  expect preview(tab) == ["6.700 g", "79.720 g at 91.60%", "73.024 g", "₹0.00", "₹0.00"]
  fill(tab, [("Stone 1 price", "100")])
  pick(tab, "Diamond ring")
  expect stones(tab) == [("Diamonds", "0.85", ""), ("Lac", "1", "")]
  tab.click("Add to the bill")
  expect handed_in(tab) == ["−3.720 g"] and closing(tab) == ["21.392 g", "₹1,69,058.00"]
}

test "a piece's own stones that were typed by hand come off twice, until one row is removed" {
  tab = open_tab("/")
  tab.click("Add old gold")
  tab.click("Add stones")
  fill(tab, [
    ("Stone 1", "Diamonds"), ("Stone 1 weight", "0.85"), ("Stone 1 unit", "ct"),
    ("Stone 1 price", "1,000"),
  ])
  pick(tab, "Diamond ring")
  expect preview(tab) == ["0.340 g", "5.790 g at 75.00%", "4.343 g", "₹850.00", "₹850.00"]
  tab.click("Remove stone 1")
  tab.click("Add to the bill")
  expect closing(tab) == ["20.642 g", "₹1,68,208.00"]
}

type StoneStep = add | retype | remove | choose_necklace | choose_ring

test "however stones and choices are mixed, the last piece's stones come first, then the clerk's" {
  var rng = random.new(each(0..4))
  var steps: List<StoneStep> = StoneStep.all[..] + StoneStep.all + [:add, :add]
  rng.shuffle(edit steps)
  tab = open_tab("/")
  tab.click("Add old gold")

  // The rows that the form should have, of which the first `brought` came with a choice.
  var rows = List<(Text, Text, Text)>(), brought = 0
  for turn, step in steps + [:choose_ring] {
    match step {
      :add => {
        add_lac(tab, rows.size + 1, "0.{turn}1")
        rows.push(("Lac", "0.{turn}1", ""))
      }
      :retype => if not rows.is_empty() {
        at = rng.below(rows.size)
        fill(tab, [("Stone {at + 1}", "Beads"), ("Stone {at + 1} price", "{turn}")])
        rows[at] = ("Beads", rows[at].1, "{turn}")
      }
      :remove => if not rows.is_empty() {
        at = rng.below(rows.size)
        tab.click("Remove stone {at + 1}")
        rows.remove(at)
        if at < brought { brought -= 1 }
      }
      :choose_necklace => {
        pick(tab, "Temple necklace")
        own: List<(Text, Text, Text)> = [("Rubies", "12.50", ""), ("Pearls", "3.200", "")]
        (rows, brought) = (own + rows[brought..], 2)
      }
      :choose_ring => {
        pick(tab, "Diamond ring")
        own: List<(Text, Text, Text)> = [("Diamonds", "0.85", "")]
        (rows, brought) = (own + rows[brought..], 1)
      }
    }

    expect stones(tab) == rows
  }
}

test "two like ornaments are two entries, and a choice clears a complaint" {
  tab = shah_takes(coin)
  add_line(tab, "Add ornament", coin)
  add_line(tab, "Add old gold", [])
  expect complaints(tab) == ["Enter grams to the milligram, such as 12.345."]
  expect listed(tab) == ["Coin 10.000 g · bill 2", "Coin 10.000 g · bill 2"]
  tab.click(css("[role=option]:last-child"))
  expect complaints(tab).is_empty() and filled_in(tab) == ["Coin", "10.000", "99.90%"]
}

test "old gold is typed by hand without passing through the field" {
  tab = open_tab("/")
  tab.press("g")
  expect has_the_field(tab)
  for (label, text) in [("Description", "Bar"), ("Gross weight", "10"), ("Purity", "995")] {
    expect tab.is_focused(role(:field, label))
    fill(tab, [(label, text)])
    tab.press("tab")
  }

  expect tab.is_focused("Add stones")
  tab.press("tab")
  expect tab.is_focused(role(:field, "Melting loss"))
  tab.press("enter")
  expect closing(tab) == ["15.162 g", "₹1,69,058.00"]
}

test "a piece is chosen and added from the keyboard" {
  tab = open_tab("/")
  tab.press("g")
  tab.press("shift+tab")
  expect tab.is_focused(role(:field, "Bought from us"))
  fill(tab, [("Bought from us", "RING ")])
  tab.press("enter")
  expect filled_in(tab) == ["Diamond ring", "6.130", "75.00%"]
  tab.press("enter")
  expect closing(tab) == ["20.642 g", "₹1,69,058.00"]
}

test "the list follows another tab's change, and what's been filled in stays" {
  tab = open_tab("/")
  tab.click("Add old gold")
  pick(tab, "Diamond ring")
  change_line(open_tab("/"), "Diamond ring", [("Gross weight", "7")])
  expect listed(tab) == ["Temple necklace 86.420 g · bill 1", "Diamond ring 7.000 g · bill 1"]
  expect filled_in(tab) == ["Diamond ring", "6.130", "75.00%"]
}

test "a reload asks before it loses a piece that was chosen with the mouse" {
  tab = open_tab("/")
  tab.click("Add old gold")
  pick(tab, "Diamond ring")
  tab.reload()
  expect tab.browser_messages() == ["Leave site?"]
}
