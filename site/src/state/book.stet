// What a clerk can do to the bills: change one, start one, delete one or restore them all.
import page
import storage
import ../rules/account { Account, AlreadyCarried, Backdated, Change, ChangedMeanwhile, Heading }
import ../rules/bill { Overconverted }
import ../rules/names { key_for }
import ../rules/new_bill { Source, source_in, with_new_bill }
import ../rules/numbering
import ../sample { is_sample, sample_account, sample_key }
import ../wording/refusals
import ./bill_id { BillId }
import ./calendar
import ./store

live has_visited = storage.slot("has-visited", false)

pub live newest = store.accounts
  .map((key, account) => BillId { account: key, number: account.latest().number })
  .max_by(id => id.number)

// The highest number that a real bill has had, here or in a backup that was restored here. It's
// saved while the bill is still here, so deleting one needs no room. Only `:unsent` outlasts a
// crash.
live kept_number = storage.slot("highest-number", 0, area: :unsent, shows_notice: false)
pub live highest_real = numbering.highest_real(store.accounts, @kept_number.value)

fn keep_number(number: Int) {
  if number > @kept_number.value or @kept_number.has_failed {
    @kept_number.change(kept => kept = max(kept, number))
  }
}

// Each save of the bills is another try, if the number couldn't be saved.
task keep_the_highest_number {
  restart on @highest_real, store.is_saved

  keep_number(@highest_real)
}

// A real bill may go only once its number is safe, unless this browser saves nothing at all.
fn secure_the_numbers() {
  keep_number(@highest_real)
  if @kept_number.has_failed and not store.is_unavailable { fail refusals.number_not_saved }
}

task add_the_sample_once {
  run while not store.is_loading

  if @has_visited.value { return }
  if store.accounts.is_empty() {
    store.write(() => :put(sample_key, sample_account(calendar.today())))
  }

  @has_visited.set(true)
}

pub fn source_for(customer: Str) -> Source? {
  source_in(store.accounts, try key_for(store.accounts, customer))
}

live number_problem: Text? = if @kept_number.has_failed {
  "The latest bill number couldn't be saved. Free some space on this device, and the next change will try again."
} else {
  none
}

// Only the gravest is shown.
pub live storage_problem: Text? =
  store.saving_problem else @number_problem else store.reading_problem

pub fn change(id: BillId, wanted: Change) {
  store.write(() => {
    if wanted is :set_heading(heading, _)
        and (key_for(store.accounts, heading.customer) else id.account) != id.account {
      fail refusals.name_taken
    }

    var account = copy (store.accounts.get(id.account) else fail refusals.out_of_date)
    account.change(id.number, wanted) catch refusal {
      match refusal {
        Overconverted(excess) => fail refusals.settled_twice(excess)
        AlreadyCarried(_) => fail refusals.out_of_date
        Backdated(earlier) => fail refusals.too_early(earlier)
        ChangedMeanwhile(_) => fail refusals.changed_meanwhile
      }
    }

    :revise(id, account)
  })
}

// A customer who has had a bill before gets its balances and keeps their usual terms, whatever the
// heading says. `seen` is what `source_for` gave as their name was filled in.
pub fn start_bill(heading: Heading, seen: Source?) -> BillId {
  key = key_for(store.accounts, heading.customer) else "{page.uuid()}"
  number = numbering.next_number(store.accounts, @kept_number.value)
  store.write(() => {
    account = with_new_bill(store.accounts, key, number, heading, seen) catch refusal {
      match refusal {
        Backdated(earlier) => fail refusals.too_early(earlier)
        ChangedMeanwhile(_) => fail refusals.source_changed
      }
    }

    :put(key, account)
  })

  BillId { account: key, number }
}

// `seen` is the account as it was when the clerk was asked.
pub fn delete_bill(id: BillId, seen: Account) {
  store.write(() => {
    account = store.accounts.get(id.account) else fail refusals.out_of_date
    left = account.without(id.number) catch _ { fail refusals.out_of_date }
    if account != seen { fail refusals.changed_before_deleting }
    if not is_sample(id.account, account) { secure_the_numbers() }
    if take left is some(rest) { :put(id.account, rest) } else { :remove(id.account) }
  })
}

// A restore asks this first, so that one that's refused downloads nothing. An overtaken tab can't
// back up the other tab's work.
pub fn get_ready_to_replace() {
  store.refuse_if_overtaken()
  secure_the_numbers()
}

pub fn replace_all(restored: Map<Text, Account>, highest_number: Int) {
  store.write(() => {
    keep_number(max(@highest_real, highest_number))
    :replace_all(restored)
  })
}
