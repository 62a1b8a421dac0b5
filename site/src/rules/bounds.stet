// Whether the figures in a backup are small enough to work with. This looks at bills as they were
// saved, since reading one as a Bill already adds it up.
import ./bill { Balance, SavedBill }
import ./units { Amount, Weight }

pub data UncheckedAccount { bills: List<SavedBill> }

// Whether the fields for a first bill's opening balances take these, owed by either side.
fn fits_the_fields(opening: Balance) -> Bool {
  claim result
    == (-100_000 <= opening.gold <= 100_000 and -10_000_000_000 <= opening.rupees <= 10_000_000_000)

  (gold, rupees) = (opening.gold, opening.rupees)
  if min(gold.units, rupees.units) == Int.min_value() { return false }  // That has no `abs`.
  (gold == 0 or Weight.of(gold.abs()) is not none)
    and (rupees == 0 or Amount.of(rupees.abs()) is not none)
}

// A bill's figures added up without their signs. No total or subtotal on it is larger.
data Turnover { gold: i128, rupees: i128 }

fn Turnover.new(bill: SavedBill) -> Turnover {
  items = bill.items.values()
  Turnover {
    gold: unsigned(bill.opening.gold.units) + items.sum(it => unsigned(it.gold().units)),
    rupees: unsigned(bill.opening.rupees.units) + items.sum(it => unsigned(it.rupees().units)),
  }
}

fn unsigned(units: Int) -> i128 { i128(units).abs() }

fn can_be_added_up(bills: [Turnover]) -> Bool {
  bills.sum(it => it.gold) <= Int.max_value() and bills.sum(it => it.rupees) <= Int.max_value()
}

// The next bill needs a number too, and no later restore could lower this one.
fn has_a_next(number: Int) -> Bool { number < Int.max_value() }

pub fn are_within_bounds(accounts: [UncheckedAccount], highest_number: Int) -> Bool {
  claim if result {
    every account in accounts {
      account.bills.size > 0 and fits_the_fields(account.bills[0].opening)
    }
  }

  for account in accounts {
    first = account.bills.first() else return false
    if not fits_the_fields(first.opening) { return false }
    if not account.bills.all(
      bill => has_a_next(bill.number) and can_be_added_up([Turnover(bill)])
    ) {
      return false
    }
  }

  // The sample is among these, since it could be given another name.
  open = accounts.map(account => Turnover(account.bills[account.bills.size - 1]))
  has_a_next(highest_number) and can_be_added_up(open)
}
