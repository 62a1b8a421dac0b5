// What's outstanding across all customers. One customer's credit never offsets another's debt.
import ../sample { is_sample }
import ./account { Account }
import ./bill { Balance }

pub data Position { to_receive: Balance, to_give: Balance }

// Only each customer's latest bill counts, since the earlier ones have been carried into it.
fn open_balances(accounts: Map<Text, Account>) -> List<Balance> {
  claim result.size == accounts.size

  // Every real customer is counted once, and nobody owes what's on the sample.
  claim every i, entry in SpecMap.of(accounts).entry_list() {
    if is_sample(entry.key, entry.value) {
      result[i] == Balance {}
    } else {
      entry.value.latest().closes_at(result[i])
    }
  }

  accounts.map((key, account) => if is_sample(key, account) {
    Balance {}
  } else {
    account.latest().closing()
  })
}

pub fn Position.new(accounts: Map<Text, Account>) -> Position {
  spec open = open_balances(accounts)
  claim result.to_receive.gold == open.filter(it => it.gold > 0).sum(it => it.gold)
  claim result.to_receive.rupees == open.filter(it => it.rupees > 0).sum(it => it.rupees)

  // Nothing is lost between the two sides.
  claim result.to_receive.gold - result.to_give.gold == open.sum(it => it.gold)
  claim result.to_receive.rupees - result.to_give.rupees == open.sum(it => it.rupees)

  balances = open_balances(accounts)
  Position {
    to_receive: Balance {
      gold: balances.sum(it => max(it.gold, 0)),
      rupees: balances.sum(it => max(it.rupees, 0)),
    },
    to_give: Balance {
      gold: balances.sum(it => max(-it.gold, 0)),
      rupees: balances.sum(it => max(-it.rupees, 0)),
    },
  }
}
