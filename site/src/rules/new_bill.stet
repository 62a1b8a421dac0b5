// Starting a bill, as a customer's first or carried forward from their last.
import time
import ./account { Account, ChangedMeanwhile, UsualTerms }
import ./bill { Balance, Bill }

// The bill that a new one would be carried from, and the key of its account.
pub data Source { account: Text, number: Int, closing: Balance }

pub fn source_in(accounts: Map<Text, Account>, key: Str) -> Source? {
  claim (result is none) == not accounts.has(key)
  claim if result is some(source) {
    source.account == key
      and source.number == accounts[key].latest().number
      and accounts[key].latest().closes_at(source.closing)
  }

  account = try accounts.get(key)
  Source { account: key, number: account.latest().number, closing: account.latest().closing() }
}

// Only a customer's first bill is given balances and usual terms. A later one has the balances of
// the source that the clerk was shown, and the customer keeps their terms.
pub type Start = first(opening: Balance, usual: UsualTerms) | carried(Source)

pub data NewBill { customer: Text, date: time.Date, start: Start }

fn NewBill.source(self) -> Source? {
  if @start is :carried(source) { source } else { none }
}

// Returns the account under `key` with a new bill at its end.
pub fn with_new_bill(
  accounts: Map<Text, Account>,
  key: Str,
  number: Int,
  wanted: NewBill,
) -> Account {
  // It opens with the balances that the clerk was shown.
  claim if succeeds {
    result.latest().opening == match wanted.start {
      :first(opening, _) => opening
      :carried(source) => source.closing
    }
  }

  // A bill that was to be carried forward never starts an account, nor a first bill joins one.
  claim if succeeds { (result.bills.size == 1) == (wanted.start is :first(_, _)) }
  claim if succeeds and accounts.get(key) is some(before) {
    result.customer == before.customer
      and result.usual == before.usual
      and result.bills.size == before.bills.size + 1
      and every i, bill in before.bills { identical(result.bills[i], bill) }
  }

  // Nothing else stops it, apart from a date before the earlier bill's.
  claim succeeds == match wanted.start {
    :first(_, _) => source_in(accounts, key) is none
    :carried(source) =>
      source_in(accounts, key) == source and wanted.date >= accounts[key].latest().date
  }

  if wanted.source() != source_in(accounts, key) { fail ChangedMeanwhile {} }
  match wanted.start {
    :first(opening, usual) =>
      Account(wanted.customer, Bill(number, wanted.date, opening: opening), usual: usual)
    :carried(_) => {
      var account = copy accounts[key]
      account.carry_forward(number, wanted.date)
      account
    }
  }
}
