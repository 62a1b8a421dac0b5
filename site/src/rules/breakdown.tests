import ./bill { Balance }
import ./examples { converted, day, paid }
import ./piece { Charge, OldGold, Ornament, Piece, Stone }
import ./units { Price, Weight }

fn with_a_stone(gross: Weight, price: Price) -> Piece {
  stone = Stone { name: "Ruby", weight: :grams(1), charge: Charge { price, basis: :lump_sum } }
  Piece { name: "Ring", gross, stones: [stone], purity: 100 }
}

test "each rupee is listed under what it was for, credits included" {
  making = Charge { price: 50, basis: :by_weight }
  var bill = Bill(1, day, opening: Balance { rupees: -7 })
  bill.put("ring", :ornament(Ornament { piece: with_a_stone(5, 900), making }))
  bill.put("old ring", :old_gold(OldGold { piece: with_a_stone(8, 30) }))
  bill.put("cut", converted(2, payer: :shop))
  bill.put("refund", paid(6000, method: :paid_out))
  bill.put("discount", paid(1, method: :discount))
  expect Breakdown(bill)
    == Breakdown { opening: -7, making: 200, stones: 870, gold: -20_000, payments: 5999 }
}
