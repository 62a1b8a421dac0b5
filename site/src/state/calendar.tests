// A page that's open as the day changes. Each test starts at 23:59:50 on 1 March 2027. Just after
// midnight none of the page's timers has run yet, which is also how a computer wakes.
import clock { FakeClock }
import test_tabs { BrowserTab, css, open_tab, wait }
import ../clerk { Form, back_up, carry_forward, enter_price, fill, open_form, start_bill }

with test_tabs, Clock = FakeClock { ms: 1_803_945_590_000 }

fn before_midnight() -> BrowserTab {
  tab = open_tab("/")
  start_bill(tab, [("Customer", "Shah"), ("Opening fine gold", "100")])
  enter_price(tab, "1,42,000")
  tab
}

test "a bill that's carried forward just after midnight has the new date, and no price" {
  tab = before_midnight()
  expect tab.texts(css(".reference p")) == ["Bill 2", "1 Mar 2027"]
  wait(11s)
  carry_forward(tab)
  expect tab.texts(css(".reference p")) == ["Bill 3", "2 Mar 2027"]
  tab.click("Convert gold")
  expect tab.value("Agreed rate") == "" and tab.value("Today's price") == ""
}

test "a price that's typed just after midnight is the new day's" {
  tab = before_midnight()
  wait(11s)
  enter_price(tab, "1,43,000")
  expect tab.value("Today's price") == "1,43,000" and tab.count(css(".estimate b")) == 1
  wait(4m + 59s)
  tab.click("Convert gold")
  expect tab.value("Agreed rate") == "1,43,000"
}

test "whichever form is opened first on a new day, nothing of yesterday's is offered" {
  tab = before_midnight()
  expect tab.count(css(".estimate b")) == 1
  wait(11s)
  form = each(Form.all.filter(it => it.place is not :line))
  open_form(tab, form)
  expect tab.value("Today's price") == "" and tab.count(css(".estimate b")) == 0
  if form is :new_bill | :next_bill { expect tab.value("Date") == "2027-03-02" }
  if form is :new_conversion { expect tab.value("Agreed rate") == "" }
}

test "a form that was open before midnight keeps its date or its rate" {
  tab = before_midnight()
  (form, field, shown) = each(
    (Form.new_bill, "Date", "2027-03-01"),
    (:next_bill, "Date", "2027-03-01"),
    (:new_conversion, "Agreed rate", "1,42,000"),
  )
  open_form(tab, form)
  wait(5m)
  expect tab.value(field) == shown and tab.value("Today's price") == ""
}

test "a price counts for the day on which it's typed, even the same one, whenever it's entered" {
  tab = before_midnight()
  (is_typed_today, price) = (each(true, false), each("1,42,000", "1,43,000"))
  if is_typed_today { wait(11s) }
  fill(tab, [("Today's price", price)])
  wait(1m)
  tab.press(each("enter", "tab"))
  offered = if is_typed_today { price } else { "" }
  expect tab.value("Today's price") == offered
  tab.click("Convert gold")
  expect tab.value("Agreed rate") == offered
}

test "a backup that's made just after midnight has the new date in its name" {
  tab = before_midnight()
  wait(11s)
  _ = back_up(tab)
  expect tab.downloads().map(file => file.name) == ["bills-2027-03-02.json"]
}
