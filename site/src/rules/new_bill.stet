// Starting a bill, as a customer's first or carried forward from their last.
import ./account { Account, Heading }
import ./bill { Bill }

// Returns the account under `key` with a new bill at its end. A customer who has had a bill before
// gets its balances and keeps their usual terms.
pub fn with_new_bill(
  accounts: Map<Text, Account>,
  key: Str,
  number: Int,
  heading: Heading,
) -> Account {
  // It opens with the balances that the clerk was shown.
  claim if succeeds { result.latest().opening == heading.opening }

  if accounts.get(key) is some(existing) {
    var account = copy existing
    account.carry_forward(number, heading.date)
    return account
  }

  first = Bill(number, heading.date, opening: heading.opening)
  Account(heading.customer, first, usual: heading.usual)
}
