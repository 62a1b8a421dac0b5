import ./examples { converted, day, handed_in, paid, sold }

fn listed(account: Account) -> List<(Int, Text)> {
  purchases_of(account).map(purchase => (purchase.bill, copy purchase.line))
}

test "the newest bill's ornaments come first, and each bill's are in their order on it" {
  var account = Account("Shah", Bill(2, day))
  for id in ["z", "a", "m"] { account.change(2, :put(id, sold(20), none)) }
  account.change(2, :put("z", sold(21), sold(20)))
  account.carry_forward(9, day)
  account.carry_forward(10, day)
  for id in ["y", "b"] { account.change(10, :put(id, sold(20), none)) }
  expect listed(account) == [(10, "y"), (10, "b"), (2, "z"), (2, "a"), (2, "m")]
  expect purchases_of(account).map(purchase => purchase.piece.gross) == [20, 20, 21, 20, 20]
}

test "no other kind of line is a purchase" {
  var account = Account("Shah", Bill(2, day))
  for id, item in [handed_in(5), converted(1, payer: :shop), paid(100)] {
    account.change(2, :put("{id}", item, none))
  }

  expect listed(account).is_empty()
}
