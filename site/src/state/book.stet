// What a clerk can do to the bills: change one, start one, delete one or restore them all.
import page
import ../rules/account { Account, AlreadyCarried, Backdated, Change, ChangedMeanwhile }
import ../rules/bill { Overconverted }
import ../rules/names { key_for }
import ../rules/new_bill { NewBill, Source, source_in, with_new_bill }
import ../sample { is_sample }
import ../wording/refusals
import ./bill_id { BillId }
import ./numbers
import ./store

pub live newest = store.accounts
  .map((key, account) => BillId { account: key, number: account.latest().number })
  .max_by(id => id.number)

pub fn source_for(customer: Str) -> Source? {
  source_in(store.accounts, try key_for(store.accounts, customer))
}

// Only the gravest is shown.
pub live storage_problem: Text? =
  store.saving_problem else numbers.storage_problem else store.reading_problem

pub fn change(id: BillId, wanted: Change) {
  store.write(() => {
    if wanted is :set_heading(heading, _)
        and (key_for(store.accounts, heading.customer) else id.account) != id.account {
      fail refusals.name_taken
    }

    var account = copy (store.accounts.get(id.account) else fail refusals.out_of_date)
    account.change(id.number, wanted) catch refusal {
      match refusal {
        Overconverted(excess) => fail refusals.settled_twice(excess)
        AlreadyCarried(_) => fail refusals.out_of_date
        Backdated(earlier) => fail refusals.too_early(earlier)
        ChangedMeanwhile(_) => fail refusals.changed_meanwhile
      }
    }

    :revise(id, account)
  })
}

pub fn start_bill(wanted: NewBill) -> BillId {
  key = key_for(store.accounts, wanted.customer) else "{page.uuid()}"
  number = numbers.next()
  store.write(() => {
    account = with_new_bill(store.accounts, key, number, wanted) catch refusal {
      match refusal {
        Backdated(earlier) => fail refusals.too_early(earlier)
        ChangedMeanwhile(_) => fail refusals.source_changed
      }
    }

    :put(key, account)
  })

  BillId { account: key, number }
}

// `seen` is the account as it was when the clerk was asked.
pub fn delete_bill(id: BillId, seen: Account) {
  store.write(() => {
    account = store.accounts.get(id.account) else fail refusals.out_of_date
    left = account.without(id.number) catch _ { fail refusals.out_of_date }
    if account != seen { fail refusals.changed_before_deleting }
    if not is_sample(id.account, account) { numbers.secure() }
    if take left is some(rest) { :put(id.account, rest) } else { :remove(id.account) }
  })
}

// A restore asks this first, so that one that's refused downloads nothing. An overtaken tab can't
// back up the other tab's work.
pub fn get_ready_to_replace() {
  store.refuse_if_overtaken()
  numbers.secure()
}

pub fn replace_all(restored: Map<Text, Account>, highest_number: Int) {
  store.write(() => {
    numbers.keep(max(numbers.highest_real, highest_number))
    :replace_all(restored)
  })
}
