// Starting a bill, as a customer's first or carried forward from their last.
import ./account { Account, ChangedMeanwhile, Heading }
import ./bill { Balance, Bill }

// The bill that a new one would be carried from, and the key of its account.
pub data Source { account: Text, number: Int, closing: Balance }

pub fn source_in(accounts: Map<Text, Account>, key: Str) -> Source? {
  claim (result is none) == not accounts.has(key)
  claim if result is some(source) {
    source.account == key
      and source.number == accounts[key].latest().number
      and accounts[key].latest().closes_at(source.closing)
  }

  account = try accounts.get(key)
  Source { account: key, number: account.latest().number, closing: account.latest().closing() }
}

// Returns the account under `key` with a new bill at its end. `seen` is where the clerk was told
// that its balances would come from. If that's none, they're the heading's.
pub fn with_new_bill(
  accounts: Map<Text, Account>,
  key: Str,
  number: Int,
  heading: Heading,
  seen: Source?,
) -> Account {
  // It opens with the balances that the clerk was shown.
  claim if succeeds {
    result.latest().opening == (seen?.closing else heading.opening)
  }

  // A bill that was to be carried forward never starts an account, nor a first bill joins one.
  claim if succeeds { (result.bills.size == 1) == (seen is none) }
  claim if succeeds and accounts.get(key) is some(before) {
    result.customer == before.customer
      and result.usual == before.usual
      and result.bills.size == before.bills.size + 1
      and every i, bill in before.bills { identical(result.bills[i], bill) }
  }

  // Nothing else stops it, apart from a date before the earlier bill's.
  claim succeeds
    == (seen == source_in(accounts, key)
      and (seen is none or heading.date >= accounts[key].latest().date))

  if seen != source_in(accounts, key) { fail ChangedMeanwhile {} }
  if accounts.get(key) is some(existing) {
    var account = copy existing
    account.carry_forward(number, heading.date)
    return account
  }

  first = Bill(number, heading.date, opening: heading.opening)
  Account(heading.customer, first, usual: heading.usual)
}
