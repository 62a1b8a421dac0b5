import ./examples { converted, handed_in, paid, sold }
import ./piece { Charge, Stone }

fn totals(item: Item) -> (Grams, Rupees) { (item.gold(), item.rupees()) }

test "each kind of line moves the totals its own way" {
  expect totals(sold(10, purity: 91.6, making: 500)) == (9.16, 5000)
  expect totals(handed_in(10, purity: 75)) == (-7.5, 0)
  expect totals(converted(1.234, rate: 142_555)) == (-1.234, 17_591.29)
  expect totals(converted(2, rate: 140_000, payer: :shop)) == (2, -28_000)
  expect totals(paid(700)) == (0, -700)
  expect totals(paid(700, method: :paid_out)) == (0, 700)
}

test "stones are charged in an ornament, and credited in old gold, in rupees alone" {
  pearl = Stone { name: "", weight: :grams(2), charge: Charge { price: 300, basis: :by_weight } }
  piece = Piece { name: "Nath", gross: 12, stones: [pearl], purity: 90 }
  making = Charge { price: 50, basis: :by_weight }
  expect totals(:ornament(Ornament { piece, making })) == (9, 1100)
  expect totals(:old_gold(OldGold { piece })) == (-9, -600)
}

test "a rate for 999 or 995 gold makes fine gold dearer, and is rounded only once" {
  expect Fineness.all.map(fineness => worth(100, 142_500, fineness))
    == [1_425_000, 1_426_426.43, 1_432_160.8]
  expect worth(100_000, 10_000_000, :gold_995) == 100_502_512_562.81
}

expect gold_bought_by(200_000, 142_500, :pure) == 14.035
expect gold_bought_by(200_000, 142_500, :gold_995) == 13.964

// At this rate a milligram is exactly ₹14.205, and the half goes up.
expect gold_bought_by(14.2, 142_050, :pure) == 0 and gold_bought_by(14.21, 142_050, :pure) == 0.001

// The largest sum at the smallest rate doesn't overflow.
expect gold_bought_by(10_000_000_000, 0.01, :pure) == 10_000_000_000_004.999
