// The number that a new bill gets. A real bill's is never given again, since a customer may hold a
// printed copy of it.
import ../sample { is_sample }
import ./account { Account }

// The highest number that a real bill has had, where `earlier` is that of any that have gone.
pub fn highest_real(accounts: Map<Text, Account>, earlier: Int) -> Int {
  claim result >= earlier
  claim every key, account in accounts {
    is_sample(key, account) or every bill in account.bills { bill.number <= result }
  }

  // A sample's number is never held back.
  claim result == earlier or any key, account in accounts {
    not is_sample(key, account) and account.latest().number == result
  }

  var highest = earlier
  for key, account in accounts {
    if not is_sample(key, account) { highest = max(highest, account.latest().number) }
  }

  highest
}

pub fn next_number(accounts: Map<Text, Account>, earlier: Int) -> Int {
  claim result > earlier
  claim every _, account in accounts {
    every bill in account.bills { bill.number < result }
  }

  // No number is skipped.
  claim result == earlier + 1
    or any _, account in accounts { account.latest().number + 1 == result }

  var highest = earlier
  for _, account in accounts { highest = max(highest, account.latest().number) }
  highest + 1
}
