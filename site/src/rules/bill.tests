import ./examples { converted, day, handed_in, paid, sold }
import ./units { Allowance }

// The lines' ids are "0", "1" and so on.
fn bill_of(items: [Item], opening: Balance = Balance {}) -> Bill {
  var bill = Bill(1, day, opening: opening)
  for index, item in items { bill.put("{index}", item) }
  bill
}

test "gold is split among metal, rupees and what's outstanding" {
  items = [
    sold(100, purity: 91.6, making: 400),
    handed_in(40, purity: 75),
    converted(25),
    paid(9000),
  ]
  bill = bill_of(items, opening: Balance { gold: 2, rupees: -500 })
  expect bill.settlement(:customer)
    == Settlement { owed: 93.6, in_metal: 30, converted: 25, outstanding: 38.6 }
  expect bill.closing() == Balance { gold: 38.6, rupees: 280_500 }
}

test "the last milligram can be converted, and not one more" {
  var bill = bill_of([sold(10), handed_in(4)])
  expect bill.put("cut", converted(6.001)) fails Overconverted { excess: 0.001 }
  bill.put("cut", converted(6))
  expect bill.closing() == Balance { gold: 0, rupees: 60_000 }
}

test "converted gold can't be settled in metal too, or taken off the bill" {
  var bill = bill_of([sold(10), converted(9)], opening: Balance { gold: 2 })
  expect bill.put("bar", handed_in(5)) fails Overconverted { excess: 2 }
  expect bill.put("0", sold(6)) fails Overconverted { excess: 1 }
  expect bill.remove("0") fails Overconverted { excess: 7 }
  expect bill.set_opening(Balance { gold: -4 }) fails Overconverted { excess: 3 }
  bill.remove("1")
  bill.remove("0")
  expect bill.closing() == Balance { gold: 2 }
}

test "extra gold that's handed in is owed by the shop, which can pay for it in rupees" {
  var bill = bill_of([sold(98), handed_in(100)])
  expect bill.put("cut", converted(1)) fails Overconverted { excess: 1 }
  expect bill.put("cut", converted(3, payer: :shop)) fails Overconverted { excess: 1 }
  bill.put("cut", converted(1.5, payer: :shop))
  expect bill.settlement(:shop)
    == Settlement { owed: 100, in_metal: 98, converted: 1.5, outstanding: 0.5 }
  expect bill.closing() == Balance { gold: -0.5, rupees: -15_000 }
}

type Milligrams = Int where 1 <= it <= 12
type LineId = Int where 0 <= it <= 5

type Step =
  | sell(Milligrams, Allowance)
  | hand_in(Milligrams, Allowance)
  | convert(Milligrams, Party)
  | strike_out

// That percent of some milligrams, counting each one that it covers at least half of.
fn share(count: Milligrams, percent: Allowance) -> Int {
  var covered = 0
  while count * percent.units >= covered * 10_000 + 5000 { covered += 1 }
  covered
}

// The model keeps a token for each milligram that's owed, which says who owes it, and each
// settlement has to use one up. It returns those that are left, or none if it ran out.
fn tokens_left(lines: [Step]) -> List<Party>? {
  var tokens = List<Party>()
  for line in lines {
    if line is :sell(count, wastage) { tokens.grow_by(count + share(count, wastage), :customer) }
  }

  for line in lines {
    :hand_in(count, loss) = line else continue
    for _ in share(count, loss)..count {
      if tokens.find(:customer) is some(at) { _ = tokens.remove(at) } else { tokens.push(:shop) }
    }
  }

  for line in lines {
    :convert(count, payer) = line else continue
    for _ in 0..count { _ = tokens.remove(try tokens.find(payer)) }
  }

  tokens
}

fn Bill.apply(edit self, id: Str, step: Step) {
  match step {
    :sell(count, wastage) => @put(id, sold(Grams.units(count), wastage: wastage))
    :hand_in(count, loss) => @put(id, handed_in(Grams.units(count), loss: loss))
    :convert(count, payer) => @put(id, converted(Grams.units(count), payer: payer))
    :strike_out => @remove(id)
  }
}

test "a bill takes just the changes that leave a token for each milligram" (
  steps: List<(LineId, Step)>,
) {
  var bill = Bill(1, day), lines = List.filled(6, Step.strike_out)
  for (id, step) in steps {
    var proposed = copy lines
    proposed[id] = step
    if tokens_left(proposed) is some(tokens) {
      bill.apply("{id}", step)
      lines = proposed
      for party in Party.all {
        expect bill.settlement(party).outstanding.units == tokens.count(token => token == party)
      }
    } else {
      expect bill.apply("{id}", step) fails Overconverted { .. }
    }
  }
}
