// A form or a question that's left open in one tab while the clerk works in another.
import test_tabs { BrowserTab, css, open_tab }
import ../clerk { add_line, choose, closing, fill, sample_closing }

with test_tabs

const details = "Name, date, balances and terms"

test "correcting the date doesn't take back the opening gold that another tab has corrected" {
  set_time_limit(120s)
  (stale, other) = (open_tab("/"), open_tab("/"))
  for tab in [stale, other] { choose(tab, details) }
  fill(other, [("Opening fine gold", "112.5")])
  other.click("Save")
  fill(stale, [("Date", "2027-03-02")])
  stale.click("Save")
  expect closing(other) == ["125.112 g", "₹1,69,058.00"]
}

test "changing a portion doesn't take back the rate that another tab has agreed" {
  set_time_limit(120s)
  (stale, other) = (open_tab("/"), open_tab("/"))
  for tab in [stale, other] { tab.click("Change 10.000 g at ₹1,42,250 per 10 g") }
  fill(other, [("Agreed rate", "150000")])
  other.click("Save")
  fill(stale, [("Fine gold to convert", "11")])
  stale.click("Save")
  expect other.texts(css("[data-section=conversions] .title"))
    == ["20.000 g at ₹1,41,800 per 10 g", "10.000 g at ₹1,50,000 per 10 g"]
}

test "a payment that another tab has removed and entered again isn't counted twice" {
  set_time_limit(120s)
  (stale, other) = (open_tab("/"), open_tab("/"))
  for tab in [stale, other] { tab.click("Change Bank transfer") }
  other.click("Remove from the bill")
  add_line(other, "Add payment", [("Amount", "400000")])
  stale.click("Save")
  expect closing(other) == sample_closing
}

// Every form that opens on something that's saved, with one of its fields.
table Form   | opener: Str                             | is_in_menu: Bool | field: Str {
  ornament   | "Change Diamond ring"                   | false            | "Gross weight"
  old_gold   | "Change Old bangles"                    | false            | "Gross weight"
  conversion | "Change 10.000 g at ₹1,42,250 per 10 g" | false            | "Agreed rate"
  payment    | "Change Bank transfer"                  | false            | "Amount"
  heading    | details                                 | true             | "Opening rupees"
  letterhead | "Shop's letterhead"                     | true             | "Shop's name"
}

fn begin(tab: BrowserTab, form: Form, text: Str) {
  if form.is_in_menu { choose(tab, form.opener) } else { tab.click(form.opener) }
  fill(tab, [(form.field, text)])
}

// Returns the whole sheet as this save leaves it.
fn save(tab: BrowserTab, form: Form, text: Str) -> List<Text> {
  begin(tab, form, text)
  tab.click("Save")
  expect tab.count(css("form")) == 0
  tab.texts(css(".sheet"))
}

test "no form replaces or removes what it didn't show, and each says why" {
  set_time_limit(120s)
  (stale, other) = (open_tab("/"), open_tab("/"))
  form = each(Form.all)
  begin(stale, form, "7")
  saved = save(other, form, "8")
  stale.click("Save")
  expect other.texts(css(".sheet")) == saved and stale.has_text(css("form"), "Another tab has")

  if not form.is_in_menu { stale.click("Remove from the bill") }
  expect other.texts(css(".sheet")) == saved
}

test "a form is still saved after another tab has changed everything else" {
  set_time_limit(120s)
  (stale, other) = (open_tab("/"), open_tab("/"))
  form = each(Form.payment, :heading)
  begin(stale, form, "8")
  for changed in Form.all {
    if changed != form { _ = save(other, changed, "8") }
  }

  stale.click("Save")
  expect closing(other) == ["56.870 g", "₹4,18,816.00"]
}

test "a yes doesn't delete what another tab has entered since the question was asked" {
  set_time_limit(120s)
  (stale, other) = (open_tab("/"), open_tab("/"))
  choose(stale, "Delete this bill")
  saved = save(other, each(Form.payment, :heading), "8")
  stale.click("Delete")
  expect other.texts(css(".sheet")) == saved and stale.has_text(css(".toast"), "Another tab has")
}
