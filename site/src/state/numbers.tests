// A real bill's number is never given to another.
import random
import test_tabs { BrowserTab, css, open_tab }
import ../clerk { back_up, delete_bill, delete_sample, pay, rename, restore, start_bill }
import ../sample { sample_customer }

with test_tabs

// Starts a bill, and returns the number on its sheet.
fn start(tab: BrowserTab, customer: Str) -> Int {
  start_bill(tab, [("Customer", customer)])
  tab.texts(css(".bill-number"))[0].trim_prefix("Bill ").to_int() else panic("a bill has a number")
}

test "a number isn't used again after its bill is deleted, or replaced by a restore" {
  tab = open_tab("/")
  expect start(tab, "Shah") == 2
  delete_bill(tab)
  tab.reload()
  expect start(tab, "Zaveri") == 3
  text = back_up(tab)
  expect start(tab, "Jain") == 4
  restore(tab, text)
  expect start(tab, "Soni") == 5
}

test "the sample's number is freed, and a backup takes a deleted one to another browser" {
  tab = open_tab("/")
  delete_bill(tab)
  expect start(tab, "Shah") == 1 and start(tab, "Zaveri") == 2
  delete_bill(tab)
  elsewhere = open_tab("/", browser: "another computer")
  restore(elsewhere, back_up(tab))
  expect start(elsewhere, "Jain") == 3
}

test "a sample's number stays used once it has been real, even if the name is undone" {
  tab = open_tab("/")
  rename(tab, "Soni")
  tab.click("Undo")
  delete_sample(tab)
  expect start(tab, "Shah") == 2
}

// An account as the page wrote it before it kept a highest number.
const older_account = `{"customer":"Shah","bills":[{"number":7,"date":"2027-01-05","opening":{"gold":0.000,"rupees":0.00},"items":{}}]}`

test "older backups and saved bills go on from their highest number, even once it's deleted" {
  tab = open_tab("/")
  if each(true, false) {
    restore(tab, `{"accounts":{"shah":` + older_account + "}}")
  } else {
    tab.store_file("accounts/shah", older_account.bytes)
  }

  tab.visit("/?account=shah&bill=7")
  tab.set_storage_full(true)
  delete_bill(tab)
  tab.set_storage_full(false)
  tab.visit("/?account=shah&bill=7")
  expect tab.is_visible("That bill isn't here") and start(tab, "Zaveri") == 8
}

test "a bill that can no longer be read keeps its number" {
  tab = open_tab("/")
  tab.store_file("accounts/shah", older_account.bytes)
  tab.reload()
  tab.store_file("accounts/shah", older_account[..20].bytes)
  tab.reload()
  expect start(tab, "Zaveri") == 8 and tab.has_text(css("p.alert"), "couldn't be read")
}

test "a real bill isn't deleted or replaced while its number can't be saved" {
  tab = open_tab("/")
  text = back_up(tab)
  tab.store_file("accounts/shah", older_account.bytes)
  tab.reload()
  tab.set_storage_full(true)
  tab.store(:unsent, "highest-number", none)
  tab.visit("/?account=shah&bill=7")
  if each(true, false) { delete_bill(tab) } else { restore(tab, text) }
  expect tab.has_text(css(".toast"), "Nothing was changed") and tab.downloads().size == 1
  expect tab.has_text(css("p.alert"), "The latest bill number couldn't be saved")

  tab.set_storage_full(false)
  tab.click("All bills")
  tab.click("Shah")
  pay(tab, "1")
  expect tab.count(css("p.alert")) == 0
  delete_bill(tab)
  tab.reload()
  expect start(tab, "Zaveri") == 8
}

// A model of the numbering rule, over a plain list of bills. A new bill's number is one more than
// the highest of those here and of every real one that has gone.
data Listed { customer: Text, number: Int, address: Text }
data Model { bills: List<Listed>, gone: List<Int> = [] }

fn Model.next(self) -> Int { ((@bills.map(bill => bill.number) + @gone).max() else 0) + 1 }

fn Model.lose(edit self, bill: Listed) {
  if bill.address.contains("=sample&") and bill.customer == sample_customer { return }
  @gone.push(bill.number)
}

fn Model.restore(edit self, backup: Model) {
  for bill in copy @bills { @lose(bill) }
  @gone.extend(backup.gone)
  @bills = copy backup.bills
}

fn first_visit() -> Model {
  Model {
    bills: [Listed { customer: sample_customer, number: 1, address: "/?account=sample&bill=1" }],
  }
}

type Step = start | delete | rename_sample | back_up | restore | reload | change_tab | move

test "whatever has been done, a new bill follows those here and every real one that has gone" {
  set_time_limit(120s)  // Each run takes 16 steps, in two tabs or more.
  var rng = random.new(each(0..8))
  var tab = open_tab("/"), other = open_tab("/"), model = first_visit()
  var file = back_up(tab), in_file = first_visit()
  var steps: List<Step> = Step.all + [:start, :start, :start, :delete, :delete, :delete, :restore]
  rng.shuffle(edit steps)
  for step in steps + [:start] {
    match step {
      :start => {
        customer = if rng.below(2) == 0 { "Shah" } else { sample_customer }
        number = start(tab, customer)
        expect number == model.next()
        model.bills.push(Listed { customer, number, address: tab.address() })
      }
      :delete => if model.bills.pop() is some(bill) {
        tab.visit(bill.address)
        delete_bill(tab)
        model.lose(bill)
      }
      :rename_sample => if model.bills.last_where(it => it.address.contains("=sample&"))
          is some(bill) {
        tab.visit(bill.address)
        rename(tab, "Soni")
        for edit it in model.bills {
          if it.address.contains("=sample&") { it.customer = "Soni" }
        }
      }
      :back_up => (file, in_file) = (back_up(tab), copy model)
      :restore => {
        restore(tab, file)
        model.restore(in_file)
      }
      :reload => tab.reload()
      :change_tab => (tab, other) = (other, tab)
      :move => {
        moved = back_up(tab)
        (tab, other) = (open_tab("/", browser: "new"), open_tab("/", browser: "new"))
        restore(tab, moved)
      }
    }
  }
}
