// Steps that the page tests share. The sample bill closes at 25.112 g and ₹1,69,058.
import test_tabs { BrowserTab, css, role }

pub fn fill(tab: BrowserTab, entries: [(Str, Str)]) {
  for (label, text) in entries { tab.type(role(:field, label), text) }
}

pub fn add_line(tab: BrowserTab, button: Str, entries: [(Str, Str)]) {
  tab.click(button)
  fill(tab, entries)
  tab.click("Add to the bill")
}

pub fn change_line(tab: BrowserTab, title: Str, entries: [(Str, Str)]) {
  tab.click("Change {title}")
  fill(tab, entries)
  tab.click("Save")
}

pub fn closing(tab: BrowserTab) -> List<Text> {
  tab.texts(css(".total:last-child :is(.gold, .money)"))
}

pub fn complaints(tab: BrowserTab) -> List<Text> { tab.texts(css("form [role=alert]")) }

pub fn preview(tab: BrowserTab) -> List<Text> { tab.texts(css(".preview dd")) }

pub const sample_closing: List<Text> = ["25.112 g", "₹1,69,058.00"]

pub fn start_bill(tab: BrowserTab, entries: [(Str, Str)]) {
  tab.click("New bill")
  fill(tab, entries)
  tab.click("Start the bill")
}

pub fn choose(tab: BrowserTab, item: Str) {
  tab.click("More")
  tab.click(item)
}

pub fn enter_price(tab: BrowserTab, text: Str) {
  fill(tab, [("Today's price", text)])
  tab.press("enter")
}

pub fn offer_backup(tab: BrowserTab, text: Str) {
  tab.click("All bills")
  tab.click("Restore")
  tab.add_file("bills.json", "application/json", text.bytes)
  tab.type(css("input[type=file]"), "bills.json")
}

pub fn set_details(tab: BrowserTab, entries: [(Str, Str)]) {
  choose(tab, "Name, date, balances and terms")
  fill(tab, entries)
  tab.click("Save")
}

pub fn rename(tab: BrowserTab, customer: Str) { set_details(tab, [("Customer", customer)]) }

// Opens All bills, and returns the gold and rupees to receive, and then those to give.
pub fn totals(tab: BrowserTab) -> List<Text> {
  tab.click("All bills")
  tab.texts(css(".position dd"))
}

pub fn delete_bill(tab: BrowserTab) {
  choose(tab, "Delete this bill")
  tab.click("Delete")
}

// Returns what's in the file.
pub fn back_up(tab: BrowserTab) -> Text {
  tab.click("All bills")
  tab.click("Back up")
  (tab.downloads().last() else panic("a backup is downloaded")).text()
}

pub fn restore(tab: BrowserTab, text: Str) {
  offer_backup(tab, text)
  tab.click("Replace")
}
