// What's outstanding across all customers. One customer's credit never offsets another's debt.
import ./account { Account }
import ./bill { Balance }

pub data Position { to_receive: Balance, to_give: Balance }

// Only each customer's latest bill counts, since the earlier ones have been carried into it.
pub fn Position.new(accounts: Map<Text, Account>) -> Position {
  balances = accounts.map((_, account) => account.latest().closing())
  Position {
    to_receive: Balance {
      gold: balances.sum(it => max(it.gold, 0)),
      rupees: balances.sum(it => max(it.rupees, 0)),
    },
    to_give: Balance {
      gold: balances.sum(it => max(-it.gold, 0)),
      rupees: balances.sum(it => max(-it.rupees, 0)),
    },
  }
}
