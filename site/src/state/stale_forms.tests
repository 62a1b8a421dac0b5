// A form or a question that's left open in one tab while the clerk works in another.
import test_tabs { BrowserTab, css, open_tab }
import ../clerk { Form, choose, closing, fill, open_form, pay, sample_closing }

with test_tabs

test "correcting the date doesn't take back the opening gold that another tab has corrected" {
  (stale, other) = (open_tab("/"), open_tab("/"))
  for tab in [stale, other] { open_form(tab, :details) }
  fill(other, [("Opening fine gold", "112.5")])
  other.click("Save")
  fill(stale, [("Date", "2027-03-02")])
  stale.click("Save")
  expect closing(other) == ["125.112 g", "₹1,69,058.00"]
}

test "changing a portion doesn't take back the rate that another tab has agreed" {
  (stale, other) = (open_tab("/"), open_tab("/"))
  for tab in [stale, other] { open_form(tab, :conversion) }
  fill(other, [("Agreed rate", "150000")])
  other.click("Save")
  fill(stale, [("Fine gold to convert", "11")])
  stale.click("Save")
  expect other.texts(css("[data-section=conversions] .title"))
    == ["20.000 g at ₹1,41,800 per 10 g", "10.000 g at ₹1,50,000 per 10 g"]
}

test "a payment that another tab has removed and entered again isn't counted twice" {
  (stale, other) = (open_tab("/"), open_tab("/"))
  for tab in [stale, other] { open_form(tab, :payment) }
  other.click("Remove from the bill")
  pay(other, "400000")
  stale.click("Save")
  expect closing(other) == sample_closing
}

fn saved_forms() -> List<Form> { Form.all.filter(form => form.saved_field is not none) }

fn begin(tab: BrowserTab, form: Form, text: Str) {
  open_form(tab, form)
  fill(tab, [(form.saved_field else panic("the form is for something that's saved"), text)])
}

// Returns the whole sheet as this save leaves it.
fn save(tab: BrowserTab, form: Form, text: Str) -> List<Text> {
  begin(tab, form, text)
  tab.click("Save")
  expect tab.count(css("form")) == 0
  tab.texts(css(".sheet"))
}

test "no form replaces or removes what it didn't show, and each says why" {
  (stale, other) = (open_tab("/"), open_tab("/"))
  form = each(saved_forms())
  begin(stale, form, "7")
  saved = save(other, form, "8")
  stale.click("Save")
  expect other.texts(css(".sheet")) == saved and stale.has_text(css("form"), "Another tab has")

  if form.place is :line { stale.click("Remove from the bill") }
  expect other.texts(css(".sheet")) == saved
}

test "a form is still saved after another tab has changed everything else" {
  set_time_limit(120s)  // It saves six forms, with two tabs open.
  (stale, other) = (open_tab("/"), open_tab("/"))
  form = each(Form.payment, :details)
  begin(stale, form, "8")
  for changed in saved_forms() {
    if changed != form { _ = save(other, changed, "8") }
  }

  stale.click("Save")
  expect closing(other) == ["56.870 g", "₹4,18,816.00"]
}

test "a yes doesn't delete what another tab has entered since the question was asked" {
  (stale, other) = (open_tab("/"), open_tab("/"))
  choose(stale, "Delete this bill")
  saved = save(other, each(Form.payment, :details), "8")
  stale.click("Delete")
  expect other.texts(css(".sheet")) == saved and stale.has_text(css(".toast"), "Another tab has")
}
