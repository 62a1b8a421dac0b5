import ./examples { converted, day, handed_in, sold }

fn two_bills() -> Account {
  var account = Account("Mehta", Bill(1, day))
  account.change(1, :put("chain", sold(10, making: 300), none))
  account.change(1, :put("cut", converted(4), none))
  account.carry_forward(5, day)
  account
}

test "the next bill opens with both balances, and can settle them" {
  var account = two_bills()
  expect account.latest().opening == Balance { gold: 6, rupees: 43_000 }
  account.change(5, :put("bar", handed_in(6), none))
  expect account.latest().closing() == Balance { gold: 0, rupees: 43_000 }
}

test "gold that's carried forward can't be settled on the old bill, or wiped from the new" {
  var account = two_bills()
  expect account.change(1, :put("bar", handed_in(6), none)) fails AlreadyCarried {}
  wiped = Heading { ..account.heading(), customer: "M", opening: Balance {} }
  expect account.change(5, :set_heading(wiped, account.heading())) fails AlreadyCarried {}

  expect account.without(1) fails AlreadyCarried {}
  expect account == two_bills()
}

test "deleting the latest bill opens the one before it" {
  var account = two_bills().without(5) else panic("one bill is left")
  account.change(1, :remove("cut", converted(4)))
  expect account.latest().closing() == Balance { gold: 10, rupees: 3000 }
  expect account.without(1) is none
}

test "deleting a third bill keeps the second, with all that was settled on it" {
  var account = two_bills()
  account.change(5, :put("bar", handed_in(2), none))
  before = copy account
  account.carry_forward(9, day)
  expect account.without(9) == before
}

test "each bill names its neighbors, whatever numbers lie between them" {
  var account = two_bills()
  account.carry_forward(9, day)
  expect [1, 5, 9].map(number => account.brought_from(number)) == [none, some(1), some(5)]
  expect [1, 5, 9].map(number => account.carried_to(number)) == [some(5), some(9), none]
}

test "each change reaches the latest bill, and leaves the rest of it alone" {
  var account = two_bills()
  for (id, item) in [("ring", sold(3)), ("cut", converted(2)), ("bar", handed_in(1))] {
    account.change(5, :put(id, item, none))
  }

  next_day = day.plus_days(1) else panic("that is a date")
  opening = account.latest().opening
  account.change(5, :put("ring", sold(4), sold(3)))
  account.change(5, :remove("bar", handed_in(1)))
  renamed = Heading { customer: "Mehta & Sons", date: next_day, opening, usual: account.usual }
  account.change(5, :set_heading(renamed, account.heading()))
  expect account.latest().items.values() == [sold(4), converted(2)]
  expect account.customer == "Mehta & Sons" and account.latest().date == next_day
  expect account.bills[0] == two_bills().bills[0]
}

fn read_back(bills: List<Bill>) -> Account? {
  json.try_decode<Account>(json.encode(SavedAccount { customer: "Mehta", bills }))
}

test "a saved account is read only if it has bills, and each follows on from the last" {
  (first, second) = (two_bills().bills[0], two_bills().bills[1])
  expect read_back([first, second]) == two_bills()
  expect read_back([]) is none
  expect read_back([first, Bill(1, day, opening: second.opening)]) is none
  expect read_back([first, Bill(5, day, opening: Balance { gold: 6, rupees: 42_999.99 })]) is none
}
