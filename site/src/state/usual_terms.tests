// A customer's usual wastage and making, which fill in a new ornament and move nothing else.
import test_tabs { BrowserTab, css, open_tab }
import ../clerk {
  add_line, choose, complaints, delete_bill, fill, open_form, set_details, start_bill,
}

with test_tabs

fn start_shah(tab: BrowserTab) {
  start_bill(tab, [("Customer", "Shah"), ("Usual wastage", "4"), ("Usual making charge", "50")])
}

fn add_chain(tab: BrowserTab) {
  add_line(tab, "Add ornament", [("Gross weight", "10"), ("Purity", "22K")])
}

fn figures(tab: BrowserTab) -> List<Text> { tab.texts(css(".line :is(.gold, .money)")) }

// The wastage and the making that an ornament's form opens with.
fn terms_in(tab: BrowserTab, button: Str) -> List<Text> {
  tab.click(button)
  terms: List<Text> = [tab.value("Wastage"), tab.value("Making charge")]
  tab.click("Cancel")
  terms
}

test "usual terms fill in new ornaments, and last through a carry forward and a deletion" {
  set_time_limit(120s)  // It goes through ten forms.
  tab = open_tab("/")
  start_shah(tab)
  add_chain(tab)
  expect figures(tab) == ["9.560 g", "₹500.00"]
  set_details(tab, [("Usual wastage", "5")])
  expect figures(tab) == ["9.560 g", "₹500.00"] and terms_in(tab, "Change Ornament") == ["4", "50"]

  start_bill(tab, [("Customer", "Shah")])
  add_chain(tab)
  expect figures(tab) == ["9.660 g", "₹500.00"]
  set_details(tab, [("Usual wastage", "6")])
  delete_bill(tab)
  tab.reload()
  expect tab.is_visible("Bill 2") and terms_in(tab, "Add ornament") == ["6", "50"]

  start_bill(tab, [("Customer", "Zaveri")])
  expect terms_in(tab, "Add ornament") == ["", ""]
}

test "the clerk may type over usual terms, which stay the customer's" {
  tab = open_tab("/")
  start_shah(tab)
  add_line(tab, "Add ornament", [
    ("Gross weight", "10"), ("Purity", "22K"), ("Wastage", ""), ("Making charge", "7"),
  ])
  add_line(tab, "Add old gold", [("Gross weight", "10"), ("Purity", "22K")])
  expect figures(tab) == ["9.160 g", "₹70.00", "−9.160 g", ""]
  expect terms_in(tab, "Change Ornament") == ["", "7"]
  expect terms_in(tab, "Add ornament") == ["4", "50"]
}

test "setting usual terms changes nothing that's printed or copied, and can be undone" {
  tab = open_tab("/")
  choose(tab, "Copy as a message")
  before = (tab.texts(css(".sheet")), tab.copied())
  set_details(tab, [("Usual wastage", "1.5%"), ("Usual making charge", "1,250")])
  choose(tab, "Copy as a message")
  expect (tab.texts(css(".sheet")), tab.copied()) == before

  tab.click("Undo")
  expect terms_in(tab, "Add ornament") == ["", ""]
  tab.click("Redo")
  expect terms_in(tab, "Add ornament") == ["1.50", "1,250"]
}

test "a usual term that's out of range is refused at its field" {
  tab = open_tab("/")
  (field, wrong) = each(("Usual wastage", "26"), ("Usual making charge", "-5"))
  start_bill(tab, [("Customer", "Shah"), (field, wrong)])
  expect tab.count(css("label:has([aria-label='{field}']) + [role=alert]")) == 1
  expect tab.is_focused(field)
}

test "a new bill leaves a known customer's terms alone, whatever was typed before their name" {
  tab = open_tab("/")
  start_shah(tab)
  start_bill(tab, [("Usual wastage", each("9", "99")), ("Customer", "Shah")])
  expect tab.is_visible("Bill 3") and terms_in(tab, "Add ornament") == ["4", "50"]
}

test "a details form doesn't take back the usual terms that another tab has set" {
  (stale, other) = (open_tab("/"), open_tab("/"))
  open_form(stale, :details)
  set_details(other, [("Usual wastage", "4")])
  fill(stale, [("Date", "2027-03-02")])
  stale.click("Save")
  expect complaints(stale)[0].starts_with("Another tab has changed this")
  expect terms_in(other, "Add ornament") == ["4", ""]
}
