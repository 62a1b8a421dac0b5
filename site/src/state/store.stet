// Every customer's account, saved in the browser and the same in each of its tabs.
import storage
import ../entry/typed { Problem }
import ../rules/account { Account }
import ../wording/refusals
import ./bill_id { BillId }
import ./history

// Undo is forgotten when another tab saves, since going back would erase that work.
live records =
  storage.records<Account>("accounts", shows_notice: false, on.outside_change: history.forget())

pub live accounts = @records.all
pub live is_loading = @records.is_loading
pub live is_saved = @records.is_saved
pub live is_unavailable = @records.is_unavailable
pub live has_unreadable = not @records.unreadable.is_empty()

pub fn has_bill(id: BillId) -> Bool {
  @accounts.get(id.account) is some(account) and account.bills.any(it => it.number == id.number)
}

// A tab keeps its own version of an account that it couldn't save, and stores that at its next
// change. If another tab has saved meanwhile, that could erase its work, so this one takes no more.
var is_overtaken = false
live other_tabs = storage.watch("accounts/", on.outside_change: hear_another_tab())

fn hear_another_tab() {
  if not @records.has_failed { return }
  @is_overtaken = true
  history.forget()
}

pub fn refuse_if_overtaken() {
  if @is_overtaken { fail refusals.overtaken }
}

pub type Write =
  | revise(id: BillId, account: Account)
  | put(key: Text, account: Account)
  | remove(key: Text)
  | replace_all(accounts: Map<Text, Account>)

// Every change comes through here, apart from Undo and Redo. `decide` works out what to write, or
// refuses. An overtaken tab doesn't get that far, so it says to reload before anything else.
pub fn write(decide: fn() -> Write fails Problem) {
  refuse_if_overtaken()
  wanted = decide()

  // Only a revised bill can be undone. Going back past anything else would erase it.
  if wanted is not :revise(_, _) { history.forget() }
  match take wanted {
    :revise(id, account) => {
      if account == @accounts[id.account] { return }
      history.record(id, @accounts[id.account])
      @records.set(id.account, account)
    }
    :put(key, account) => @records.set(key, account)
    :remove(key) => @records.remove(key)
    :replace_all(restored) => {
      for key in @accounts.keys() + @records.unreadable { @records.remove(key) }
      for key, account in take restored { @records.set(key, account) }
    }
  }
}

// An overtaken tab has no history, so these two do nothing there.
pub fn undo(id: BillId) {
  if history.can_undo(id) {
    @records.change(id.account, account => history.step_back(edit account))
  }
}

pub fn redo(id: BillId) {
  if history.can_redo(id) {
    @records.change(id.account, account => history.step_forward(edit account))
  }
}

pub live saving_problem: Text? = if @is_unavailable {
  "This browser won't let the page save anything, so bills will be lost when it's closed."
} else if @is_overtaken {
  refusals.overtaken.message
} else if @records.has_failed {
  "Your latest changes couldn't be saved, and will be lost if this tab is closed. Back up from All bills, and free some space on this device. The next change will try again."
} else {
  none
}

pub live reading_problem: Text? = if @has_unreadable {
  "{@records.unreadable.size.with_noun("saved account", "saved accounts")} couldn't be read, so some bills are missing."
} else {
  none
}
