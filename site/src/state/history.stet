// What Undo and Redo go through: the other versions of the account whose bill was changed last.
import extra/undo
import ../rules/account { Account }
import ./bill_id { BillId }

var versions = undo.History<Account>.new(max_steps: 100)
var last_changed: BillId? = none

pub fn record(id: BillId, take before: Account) {
  if @last_changed != id { forget() }
  @last_changed = id
  @versions.record(before)
}

pub fn forget() { @versions.clear() }

pub fn can_undo(id: BillId) -> Bool { @last_changed == id and @versions.can_undo() }
pub fn can_redo(id: BillId) -> Bool { @last_changed == id and @versions.can_redo() }

pub fn step_back(edit account: Account) { @versions.undo(edit account) }
pub fn step_forward(edit account: Account) { @versions.redo(edit account) }
