// Steps that the page tests share. The sample bill closes at 25.112 g and ₹1,69,058.
//
// Each run of a test gets 30 seconds, and most need under 7. One that needs more, or that runs in
// Chromium, asks for longer with `set_time_limit` and says why, so that a slow machine passes it.
import test_tabs { BrowserTab, css, open_tab, role }

pub fn fill(tab: BrowserTab, entries: [(Str, Str)]) {
  for (label, text) in entries { tab.type(role(:field, label), text) }
}

pub fn add_line(tab: BrowserTab, button: Str, entries: [(Str, Str)]) {
  tab.click(button)
  fill(tab, entries)
  tab.click("Add to the bill")
}

pub fn pay(tab: BrowserTab, amount: Str) { add_line(tab, "Add payment", [("Amount", amount)]) }

pub fn change_line(tab: BrowserTab, title: Str, entries: [(Str, Str)]) {
  tab.click("Change {title}")
  fill(tab, entries)
  tab.click("Save")
}

pub fn closing(tab: BrowserTab) -> List<Text> {
  tab.texts(css(".total:last-child :is(.gold, .money)"))
}

pub fn complaints(tab: BrowserTab) -> List<Text> { tab.texts(css("form [role=alert]")) }

pub fn preview(tab: BrowserTab) -> List<Text> { tab.texts(css(".preview dd")) }

pub const sample_closing: List<Text> = ["25.112 g", "₹1,69,058.00"]

pub fn start_bill(tab: BrowserTab, entries: [(Str, Str)]) {
  tab.click("New bill")
  fill(tab, entries)
  tab.click("Start the bill")
}

// It comes to 19.120 g and ₹1,000.00.
pub const chain: List<(Str, Str)> = [
  ("Description", "Chain"), ("Gross weight", "20"), ("Purity", "22K"), ("Wastage", "4"),
  ("Making charge", "50"),
]

// Opens a tab on Shah's bill 2, which has just this ornament.
pub fn shah_takes(ornament: [(Str, Str)]) -> BrowserTab {
  tab = open_tab("/")
  start_bill(tab, [("Customer", "Shah")])
  add_line(tab, "Add ornament", ornament)
  tab
}

pub fn choose(tab: BrowserTab, item: Str) {
  tab.click("More")
  tab.click(item)
}

// A form is opened by a button, from the More menu, or by the name of a line on the sample.
pub type Place = button | menu | line

// Every form that a bill's screen can open. One that replaces something that's saved has the label
// of a field to change it by.
pub table Form   | opener: Str                             | place: Place | saved_field: Str? {
  new_bill       | "New bill"                              | :button      | none
  next_bill      | "Carry forward to a new bill"           | :menu        | none
  new_ornament   | "Add ornament"                          | :button      | none
  new_old_gold   | "Add old gold"                          | :button      | none
  new_conversion | "Convert gold"                          | :button      | none
  new_payment    | "Add payment"                           | :button      | none
  ornament       | "Change Diamond ring"                   | :line        | "Gross weight"
  old_gold       | "Change Old bangles"                    | :line        | "Gross weight"
  conversion     | "Change 10.000 g at ₹1,42,250 per 10 g" | :line        | "Agreed rate"
  payment        | "Change Bank transfer"                  | :line        | "Amount"
  details        | "Name, date, balances and terms"        | :menu        | "Opening rupees"
  letterhead     | "Shop's letterhead"                     | :menu        | "Shop's name"
}

pub fn open_form(tab: BrowserTab, form: Form) {
  if form.place is :menu { choose(tab, form.opener) } else { tab.click(form.opener) }
}

pub fn carry_forward(tab: BrowserTab) {
  open_form(tab, :next_bill)
  tab.click("Start the bill")
}

pub fn set_letterhead(tab: BrowserTab, entries: [(Str, Str)]) {
  open_form(tab, :letterhead)
  fill(tab, entries)
  tab.click("Save")
}

pub fn enter_price(tab: BrowserTab, text: Str) {
  fill(tab, [("Today's price", text)])
  tab.press("enter")
}

pub fn set_details(tab: BrowserTab, entries: [(Str, Str)]) {
  open_form(tab, :details)
  fill(tab, entries)
  tab.click("Save")
}

pub fn rename(tab: BrowserTab, customer: Str) { set_details(tab, [("Customer", customer)]) }

// Opens All bills, and returns the gold and rupees to receive, and then those to give.
pub fn totals(tab: BrowserTab) -> List<Text> {
  tab.click("All bills")
  tab.texts(css(".position dd"))
}

pub fn delete_bill(tab: BrowserTab) {
  choose(tab, "Delete this bill")
  tab.click("Delete")
}

// Does the same by the link above a sample.
pub fn delete_sample(tab: BrowserTab) {
  tab.click("Delete it")
  tab.click("Delete")
}

// Returns what's in the file.
pub fn back_up(tab: BrowserTab) -> Text {
  tab.click("All bills")
  tab.click("Back up")
  (tab.downloads().last() else panic("a backup is downloaded")).text()
}

// All bills has to be open already.
pub fn choose_backup(tab: BrowserTab, text: Str) {
  tab.click("Restore")
  tab.add_file("bills.json", "application/json", text.bytes)
  tab.type(css("input[type=file]"), "bills.json")
}

// Stops at the question, or at the refusal.
pub fn offer_backup(tab: BrowserTab, text: Str) {
  tab.click("All bills")
  choose_backup(tab, text)
}

pub fn restore(tab: BrowserTab, text: Str) {
  offer_backup(tab, text)
  tab.click("Replace")
}
