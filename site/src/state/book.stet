// Every customer's account, saved in the browser and the same in each of its tabs.
import page
import storage
import extra/undo
import ../rules/account { Account, AlreadyCarried, Backdated, Change, ChangedMeanwhile, Heading }
import ../rules/bill { Overconverted }
import ../rules/names { key_for }
import ../rules/new_bill { Source, source_in, with_new_bill }
import ../rules/numbering
import ../sample { is_sample, sample_account, sample_key }
import ../wording/refusals
import ./calendar

// Which account a bill is in, and its number.
pub data BillId { account: Text, number: Int }

pub fn BillId.address(self) -> Href { "/?account={@account}&bill={@number}" }

live store =
  storage.records<Account>("accounts", shows_notice: false, on.outside_change: @history.clear())

live has_visited = storage.slot("has-visited", false)

// The earlier versions of the account that was last changed. They're forgotten whenever a bill is
// started or deleted, or another tab saves, since going back would then erase that work.
var history = undo.History<Account>.new(max_steps: 100)
var last_changed: BillId? = none

// A tab keeps its own version of an account that it couldn't save, and stores that at its next
// change. If another tab has saved meanwhile, that could erase its work, so this one takes no more.
var is_overtaken = false
live other_tabs = storage.watch("accounts/", on.outside_change: hear_another_tab())

fn hear_another_tab() {
  if not @store.has_failed { return }
  @is_overtaken = true
  @history.clear()
}

pub live is_loading = @store.is_loading
pub live accounts = @store.all
pub live has_unreadable = not @store.unreadable.is_empty()

pub live newest = @accounts
  .map((key, account) => BillId { account: key, number: account.latest().number })
  .max_by(id => id.number)

// The highest number that a real bill has had, here or in a backup that was restored here. It's
// saved while the bill is still here, so deleting one needs no room. Only `:unsent` outlasts a
// crash.
live kept_number = storage.slot("highest-number", 0, area: :unsent, shows_notice: false)
pub live highest_real = numbering.highest_real(@accounts, @kept_number.value)

fn keep_number(number: Int) {
  if number > @kept_number.value or @kept_number.has_failed {
    @kept_number.change(kept => kept = max(kept, number))
  }
}

// Each save of the bills is another try, if the number couldn't be saved.
task keep_the_highest_number {
  restart on @highest_real, @store.is_saved

  keep_number(@highest_real)
}

// A real bill may go only once its number is safe, unless this browser saves nothing at all.
fn secure_the_numbers() {
  keep_number(@highest_real)
  if @kept_number.has_failed and not @store.is_unavailable { fail refusals.number_not_saved }
}

task add_the_sample_once {
  run while not @store.is_loading

  if @has_visited.value { return }
  if @accounts.is_empty() { @store.set(sample_key, sample_account(calendar.today())) }
  @has_visited.set(true)
}

pub fn source_for(customer: Str) -> Source? {
  source_in(@accounts, try key_for(@accounts, customer))
}

pub live storage_problem: Text? = if @store.is_unavailable {
  "This browser won't let the page save anything, so bills will be lost when it's closed."
} else if @is_overtaken {
  refusals.overtaken.message
} else if @store.has_failed {
  "Your latest changes couldn't be saved, and will be lost if this tab is closed. Back up from All bills, and free some space on this device. The next change will try again."
} else if @kept_number.has_failed {
  "The latest bill number couldn't be saved. Free some space on this device, and the next change will try again."
} else if @has_unreadable {
  "{@store.unreadable.size.with_noun("saved account", "saved accounts")} couldn't be read, so some bills are missing."
} else {
  none
}

pub fn change(id: BillId, wanted: Change) {
  if @is_overtaken { fail refusals.overtaken }
  if wanted is :set_heading(heading, _)
      and (key_for(@accounts, heading.customer) else id.account) != id.account {
    fail refusals.name_taken
  }

  before = copy (@accounts.get(id.account) else fail refusals.out_of_date)
  var account = copy before
  account.change(id.number, wanted) catch refusal {
    match refusal {
      Overconverted(excess) => fail refusals.settled_twice(excess)
      AlreadyCarried(_) => fail refusals.out_of_date
      Backdated(earlier) => fail refusals.too_early(earlier)
      ChangedMeanwhile(_) => fail refusals.changed_meanwhile
    }
  }

  if account == before { return }
  if @last_changed != id { @history.clear() }
  @last_changed = id
  @history.record(before)
  @store.set(id.account, account)
}

pub fn can_undo(id: BillId) -> Bool { @last_changed == id and @history.can_undo() }
pub fn can_redo(id: BillId) -> Bool { @last_changed == id and @history.can_redo() }

pub fn undo_change(id: BillId) {
  if can_undo(id) {
    @store.change(id.account, account => @history.undo(edit account))
  }
}

pub fn redo_change(id: BillId) {
  if can_redo(id) {
    @store.change(id.account, account => @history.redo(edit account))
  }
}

// A customer who has had a bill before gets its balances and keeps their usual terms, whatever the
// heading says. `seen` is what `source_for` gave as their name was filled in.
pub fn start_bill(heading: Heading, seen: Source?) -> BillId {
  if @is_overtaken { fail refusals.overtaken }
  key = key_for(@accounts, heading.customer) else "{page.uuid()}"
  number = numbering.next_number(@accounts, @kept_number.value)
  account = with_new_bill(@accounts, key, number, heading, seen) catch refusal {
    match refusal {
      Backdated(earlier) => fail refusals.too_early(earlier)
      ChangedMeanwhile(_) => fail refusals.source_changed
    }
  }

  @store.set(key, account)
  @history.clear()
  BillId { account: key, number }
}

// `seen` is the account as it was when the clerk was asked.
pub fn delete_bill(id: BillId, seen: Account) {
  if @is_overtaken { fail refusals.overtaken }
  account = @accounts.get(id.account) else fail refusals.out_of_date
  left = account.without(id.number) catch _ { fail refusals.out_of_date }
  if account != seen { fail refusals.changed_before_deleting }

  if not is_sample(id.account, account) { secure_the_numbers() }
  @history.clear()
  match left {
    some(rest) => @store.set(id.account, rest)
    none => @store.remove(id.account)
  }
}

// An overtaken tab can't back up the other tab's work, so it mustn't replace it.
pub fn get_ready_to_replace() {
  if @is_overtaken { fail refusals.overtaken }
  secure_the_numbers()
}

pub fn replace_all(restored: Map<Text, Account>, highest_number: Int) {
  keep_number(max(@highest_real, highest_number))
  @history.clear()
  for key in @accounts.keys() + @store.unreadable { @store.remove(key) }
  for key, account in restored { @store.set(key, account) }
}
