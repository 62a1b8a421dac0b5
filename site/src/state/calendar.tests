// A page that's open as the day changes. Each test starts at 23:59:50 on 1 March 2027. Just after
// midnight none of the page's timers has run yet, which is also how a computer wakes.
import clock { FakeClock }
import test_tabs { BrowserTab, css, open_tab, wait }
import ../clerk { choose, fill, start_bill }

with test_tabs, Clock = FakeClock { ms: 1_803_945_590_000 }

fn enter_price(tab: BrowserTab, text: Str) {
  fill(tab, [("Today's price", text)])
  tab.press("enter")
}

fn before_midnight() -> BrowserTab {
  tab = open_tab("/")
  start_bill(tab, [("Customer", "Shah"), ("Opening fine gold", "100")])
  enter_price(tab, "1,42,000")
  tab
}

test "a bill that's carried forward just after midnight has the new date, and no price" {
  set_time_limit(120s)
  tab = before_midnight()
  expect tab.texts(css(".reference p")) == ["Bill 2", "1 Mar 2027"]
  wait(11s)
  choose(tab, "Carry forward to a new bill")
  tab.click("Start the bill")
  expect tab.texts(css(".reference p")) == ["Bill 3", "2 Mar 2027"]
  tab.click("Convert gold")
  expect tab.value("Agreed rate") == "" and tab.value("Today's price") == ""
}

test "a price that's typed just after midnight is the new day's" {
  set_time_limit(120s)
  tab = before_midnight()
  wait(11s)
  enter_price(tab, "1,43,000")
  wait(4m + 59s)
  tab.click("Convert gold")
  expect tab.value("Agreed rate") == "1,43,000"
}
