// A page that's open as the day changes. Each test starts at 23:59:50 on 1 March 2027. Just after
// midnight none of the page's timers has run yet, which is also how a computer wakes.
import clock { FakeClock }
import test_tabs { BrowserTab, css, open_tab, wait }
import ../clerk { choose, enter_price, fill, start_bill }

with test_tabs, Clock = FakeClock { ms: 1_803_945_590_000 }

fn before_midnight() -> BrowserTab {
  tab = open_tab("/")
  start_bill(tab, [("Customer", "Shah"), ("Opening fine gold", "100")])
  enter_price(tab, "1,42,000")
  tab
}

test "a bill that's carried forward just after midnight has the new date, and no price" {
  set_time_limit(120s)
  tab = before_midnight()
  expect tab.texts(css(".reference p")) == ["Bill 2", "1 Mar 2027"]
  wait(11s)
  choose(tab, "Carry forward to a new bill")
  tab.click("Start the bill")
  expect tab.texts(css(".reference p")) == ["Bill 3", "2 Mar 2027"]
  tab.click("Convert gold")
  expect tab.value("Agreed rate") == "" and tab.value("Today's price") == ""
}

test "a price that's typed just after midnight is the new day's" {
  set_time_limit(120s)
  tab = before_midnight()
  wait(11s)
  enter_price(tab, "1,43,000")
  expect tab.value("Today's price") == "1,43,000" and tab.count(css(".estimate b")) == 1
  wait(4m + 59s)
  tab.click("Convert gold")
  expect tab.value("Agreed rate") == "1,43,000"
}

// Every form that a bill's screen can open.
table Form   | opener: Str                      | is_in_menu: Bool {
  new_bill   | "New bill"                       | false
  next_bill  | "Carry forward to a new bill"    | true
  details    | "Name, date, balances and terms" | true
  letterhead | "Shop's letterhead"              | true
  ornament   | "Add ornament"                   | false
  old_gold   | "Add old gold"                   | false
  conversion | "Convert gold"                   | false
  payment    | "Add payment"                    | false
}

fn open(tab: BrowserTab, form: Form) {
  if form.is_in_menu { choose(tab, form.opener) } else { tab.click(form.opener) }
}

test "whichever form is opened first on a new day, nothing of yesterday's is offered" {
  set_time_limit(120s)
  tab = before_midnight()
  expect tab.count(css(".estimate b")) == 1
  wait(11s)
  form = each(Form.all)
  open(tab, form)
  expect tab.value("Today's price") == "" and tab.count(css(".estimate b")) == 0
  if form is :new_bill | :next_bill { expect tab.value("Date") == "2027-03-02" }
  if form is :conversion { expect tab.value("Agreed rate") == "" }
}

test "a form that was open before midnight keeps its date or its rate" {
  set_time_limit(120s)
  tab = before_midnight()
  (form, field, shown) = each(
    (Form.new_bill, "Date", "2027-03-01"),
    (:next_bill, "Date", "2027-03-01"),
    (:conversion, "Agreed rate", "1,42,000"),
  )
  open(tab, form)
  wait(5m)
  expect tab.value(field) == shown and tab.value("Today's price") == ""
}

test "a price counts for the day on which it's typed, even the same one, whenever it's entered" {
  set_time_limit(120s)
  tab = before_midnight()
  (is_typed_today, price) = (each(true, false), each("1,42,000", "1,43,000"))
  if is_typed_today { wait(11s) }
  fill(tab, [("Today's price", price)])
  wait(1m)
  tab.press(each("enter", "tab"))
  offered = if is_typed_today { price } else { "" }
  expect tab.value("Today's price") == offered
  tab.click("Convert gold")
  expect tab.value("Agreed rate") == offered
}

test "a backup that's made just after midnight has the new date in its name" {
  set_time_limit(120s)
  tab = before_midnight()
  wait(11s)
  _ = clerk.back_up(tab)
  expect tab.downloads().map(file => file.name) == ["bills-2027-03-02.json"]
}
