// A form or a question that's left open in one tab while the clerk works in another.
import test_tabs { css, open_tab }
import ../clerk { add_line, choose, closing, fill, sample_closing }

with test_tabs

const details = "Name, date and opening balances"

test "correcting the date doesn't take back the opening gold that another tab has corrected" {
  set_time_limit(120s)
  (stale, other) = (open_tab("/"), open_tab("/"))
  for tab in [stale, other] { choose(tab, details) }
  fill(other, [("Opening fine gold", "112.5")])
  other.click("Save")
  fill(stale, [("Date", "2027-03-02")])
  stale.click("Save")
  expect closing(other) == ["125.112 g", "₹1,69,058.00"]
}

test "changing a portion doesn't take back the rate that another tab has agreed" {
  set_time_limit(120s)
  (stale, other) = (open_tab("/"), open_tab("/"))
  for tab in [stale, other] { tab.click("Change 10.000 g at ₹1,42,250 per 10 g") }
  fill(other, [("Agreed rate", "150000")])
  other.click("Save")
  fill(stale, [("Fine gold to convert", "11")])
  stale.click("Save")
  expect other.texts(css("[data-section=conversions] .title"))
    == ["20.000 g at ₹1,41,800 per 10 g", "10.000 g at ₹1,50,000 per 10 g"]
}

test "a payment that another tab has removed and entered again isn't counted twice" {
  set_time_limit(120s)
  (stale, other) = (open_tab("/"), open_tab("/"))
  for tab in [stale, other] { tab.click("Change Bank transfer") }
  other.click("Remove from the bill")
  add_line(other, "Add payment", [("Amount", "400000")])
  stale.click("Save")
  expect closing(other) == sample_closing
}
