// What the clerk sees, and what's kept, when the browser has no room to save.
import test_tabs { BrowserTab, css, open_tab }
import ../clerk {
  add_line, back_up, carry_forward, change_line, closing, complaints, delete_bill, delete_sample,
  enter_price, pay, rename, restore, sample_closing, set_letterhead, start_bill,
}

with test_tabs

fn is_warned(tab: BrowserTab) -> Bool {
  tab.count(css("[role=alert]"), showing: "couldn't be saved") > 0
}

test "the clerk is told for as long as an entry is unsaved, and a later save catches up" {
  tab = open_tab("/")
  tab.set_storage_full(true)
  expect not is_warned(tab)
  pay(tab, "50")
  expect is_warned(tab) and closing(open_tab("/")) == sample_closing

  // A notice that could be dismissed wouldn't come back for the next entry.
  expect not tab.is_visible("Dismiss")
  pay(tab, "8")
  tab.click("All bills")
  expect is_warned(tab)

  tab.set_storage_full(false)
  start_bill(tab, [("Customer", "Shah")])
  expect not is_warned(tab)
  expect closing(open_tab("/?account=sample&bill=1")) == ["25.112 g", "₹1,69,000.00"]
}

test "a new bill, a deletion and an undo are each reported if they aren't saved" {
  tab = open_tab("/")
  start_bill(tab, [("Customer", "Mehta Jewellers, Dadar")])
  pay(tab, "58")
  tab.set_storage_full(true)
  match each("start", "delete", "undo") {
    "start" => carry_forward(tab)
    "delete" => delete_bill(tab)
    else => tab.click("Undo")
  }

  expect is_warned(tab)
}

test "deleting a customer's only bill needs no room" {
  tab = open_tab("/")
  tab.set_storage_full(true)
  delete_sample(tab)
  expect not is_warned(tab) and open_tab("/").is_visible("No bills yet")
}

test "the warning is in view at the foot of a long bill" {
  set_time_limit(120s)  // It runs in Chromium.
  tab = open_tab("/")
  tab.resize(each(360, 1280), 500)
  tab.set_storage_full(true)
  pay(tab, "58")
  expect tab.bounding_box(css(".sheet")).y < 0.0
  warning = tab.bounding_box(css("p.alert"))
  expect warning.y >= 0.0 and warning.y + warning.height <= 500.0
}

test "a backup rescues an entry that couldn't be saved" {
  tab = open_tab("/")
  tab.set_storage_full(true)
  pay(tab, "58")
  text = back_up(tab)

  elsewhere = open_tab("/", browser: "another computer")
  restore(elsewhere, text)
  expect elsewhere.texts(css("td[data-label=Rupees]")) == ["₹1,69,000.00"]
}

test "a restore that can't be saved says so, and leaves the saved bills whole" {
  tab = open_tab("/")
  text = back_up(tab)
  start_bill(tab, [("Customer", "Shah")])
  tab.set_storage_full(true)
  restore(tab, text)
  expect is_warned(tab)
  tab.reload()
  expect tab.texts(css("td[data-label=Customer]")) == ["Shah", "Mehta Jewellers, Dadar"]
}

test "a tab with an unsaved entry never erases what another tab has settled since" {
  (first, second) = (open_tab("/"), open_tab("/"))
  first.set_storage_full(true)
  pay(first, "58")
  first.set_storage_full(false)
  add_line(second, "Add old gold", [("Gross weight", "25"), ("Purity", "100")])

  pay(first, "1000")
  expect closing(second) == ["0.112 g", "₹1,69,058.00"]
  expect complaints(first)[0].contains("another tab has saved since")
  first.click("Cancel")
  expect is_warned(first) and first.is_disabled("Undo")

  start_bill(first, [("Customer", "Shah")])
  first.click("Cancel")
  delete_bill(first)

  first.reload()
  pay(first, "58")
  for tab in [first, second] {
    expect closing(tab) == ["0.112 g", "₹1,69,000.00"] and not is_warned(tab)
  }
}

test "such a tab says to reload before it finds any other fault, and even if nothing would change" {
  (first, second) = (open_tab("/"), open_tab("/"))
  first.set_storage_full(true)
  pay(first, "58")
  first.set_storage_full(false)
  start_bill(second, [("Customer", "Shah")])

  match each("unchanged", "too much gold", "name taken", "too early") {
    "unchanged" => change_line(first, "Diamond ring", [])
    "too much gold" => add_line(first, "Add old gold", [("Gross weight", "30"), ("Purity", "995")])
    "name taken" => rename(first, "Shah")
    else => start_bill(first, [("Customer", "Shah"), ("Date", "2020-01-01")])
  }

  expect complaints(first).size == 1 and complaints(first)[0].contains("reload this tab")
}

test "an unsaved entry can still be saved after the clerk has only looked at another tab" {
  tab = open_tab("/")
  tab.set_storage_full(true)
  pay(tab, "50")
  tab.hide()
  tab.set_storage_full(false)
  other = open_tab("/")
  enter_price(other, "150000")
  tab.show()
  pay(tab, "8")
  expect closing(other) == ["25.112 g", "₹1,69,000.00"] and not is_warned(tab)
}

test "a second price that can't be saved is reported as the first was" {
  tab = open_tab("/")
  tab.set_storage_full(true)
  enter_price(tab, "150000")
  if tab.is_visible("Dismiss") { tab.click("Dismiss") }
  enter_price(tab, "160000")
  expect is_warned(tab)
}

// Everything that a clerk can enter and the page keeps.
type Kept = bill | price | letterhead

fn enter(tab: BrowserTab, kept: Kept, text: Str) {
  match kept {
    :bill => pay(tab, text)
    :price => enter_price(tab, text)
    :letterhead => set_letterhead(tab, [("Shop's name", text)])
  }
}

fn shown(tab: BrowserTab) -> (Text, List<Text>) {
  (tab.value("Today's price"), tab.texts(css(".sheet")))
}

test "whatever is entered, a tab warns exactly while it shows something that a new tab wouldn't" {
  tab = open_tab("/")
  kept = each(Kept.all)
  for step, is_full in [true, true, false] {
    tab.set_storage_full(is_full)
    enter(tab, kept, "{step + 1}")
    if tab.is_visible("Dismiss") { tab.click("Dismiss") }
    expect is_warned(tab) == is_full
    expect (shown(tab) != shown(open_tab("/"))) == is_full
  }
}

test "entering the same price or letterhead again saves it, as the warning says" {
  tab = open_tab("/")
  kept = each(Kept.price, :letterhead)
  for is_full in [true, false] {
    tab.set_storage_full(is_full)
    enter(tab, kept, "150000")
  }

  expect not is_warned(tab) and shown(tab) == shown(open_tab("/"))
}
