// The four kinds of line on a bill, and what each does to the two totals.
import ./piece { OldGold, Ornament, Piece }
import ./units { Amount, Fineness, Grams, Rate, Rupees, Weight, nearest }

// The two sides of the counter.
pub type Party = customer | shop

// Fine gold that `payer` owed, and will pay for in rupees instead. It holds its own copy of the
// agreed rate and its fineness. Nothing in these rules knows the day's price, so that can't reach a
// total.
pub data Conversion { fine: Weight, rate: Rate, payer: Party, fineness: Fineness = :pure }

// The milligrams of pure gold in the 10 g that a rate is for.
spec fn quoted_milligrams(fineness: Fineness) -> Int {
  match fineness {
    :pure => 10_000
    :gold_999 => 9990
    :gold_995 => 9950
  }
}

// What some fine gold comes to at a rate for 10 g, to the nearest paisa.
pub fn worth(fine: Weight, rate: Rate, fineness: Fineness) -> Rupees {
  Rupees.units(nearest(fine.units * rate.units, 10 * fineness.parts))
}

pub fn Conversion.value(self) -> Rupees {
  spec quoted = quoted_milligrams(@fineness)
  claim -quoted < 2 * (result.units * quoted - @fine.units * @rate.units) <= quoted

  // Fine gold is never sold for less than the same weight of the gold that was quoted.
  claim result >= worth(@fine, @rate, :pure)

  worth(@fine, @rate, @fineness)
}

// The most fine gold whose charge, once it's rounded to the paisa, an amount pays in full.
pub fn gold_bought_by(amount: Amount, rate: Rate, fineness: Fineness) -> Grams {
  spec limit = (2 * amount.units + 1) * quoted_milligrams(fineness)
  claim 2 * result.units * rate.units < limit <= 2 * (result.units + 1) * rate.units

  // The bill charges no more than the amount for that much, and more for any weight above it.
  claim every fine: Weight { (worth(fine, rate, fineness) <= amount) == (fine <= result) }

  // A charge rounds down to the amount for as long as it's less than half a paisa over.
  milligrams = 10 * fineness.parts
  Grams.units((amount.units * milligrams + milligrams / 2 - 1) / rate.units)
}

pub table Method | label: Str {
  cash           | "Cash"
  upi            | "UPI"
  transfer       | "Bank transfer"
  cheque         | "Cheque"
  discount       | "Discount"
  paid_out       | "Paid to the customer"
}

pub data Payment { amount: Amount, method: Method, note: Text }

pub type Item = ornament(Ornament) | old_gold(OldGold) | conversion(Conversion) | payment(Payment)

pub fn Item.piece(self) -> Piece? {
  match self {
    :ornament(ornament) => ornament.piece
    :old_gold(old_gold) => old_gold.piece
    else => none
  }
}

// The fine gold that this adds to what the customer owes.
pub fn Item.gold(self) -> Grams {
  match self {
    :ornament(ornament) => ornament.fine()
    :old_gold(old_gold) => -old_gold.fine()
    :conversion(conversion) if conversion.payer is :shop => conversion.fine
    :conversion(conversion) => -conversion.fine
    :payment(_) => 0
  }
}

// The rupees that this adds to what the customer owes.
pub fn Item.rupees(self) -> Rupees {
  match self {
    :ornament(ornament) => ornament.making_charge() + ornament.piece.stone_value()
    :old_gold(old_gold) => -old_gold.piece.stone_value()
    :conversion(conversion) if conversion.payer is :shop => -conversion.value()
    :conversion(conversion) => conversion.value()
    :payment(payment) if payment.method is :paid_out => payment.amount
    :payment(payment) => -payment.amount
  }
}

// What leaves one total arrives in the other at the agreed rate, to within half a paisa.
pub proof fn a_conversion_is_a_fair_trade(item: Item, agreed: Conversion) {
  require item == :conversion(agreed)
  claim item.gold() == if agreed.payer is :customer { -agreed.fine } else { agreed.fine }

  spec quoted = quoted_milligrams(agreed.fineness)
  claim -quoted
    <= 2 * (item.rupees().units * quoted + item.gold().units * agreed.rate.units)
    <= quoted
}

// Money from the customer, or a discount, comes off what they owe. Money paid to them adds to it.
pub proof fn a_payment_counts_in_full(item: Item, payment: Payment) {
  require item == :payment(payment)
  claim item.rupees() == if payment.method is :paid_out { payment.amount } else { -payment.amount }
}

// Money never settles gold, and a piece's gold never reaches the rupee total without a conversion.
pub proof fn the_totals_are_kept_apart(item: Item) {
  claim if item is :payment(_) { item.gold() == 0 }
  claim if item is :old_gold(given) {
    item.gold() == given.loss_weight() - given.piece.pure_content()
      and item.rupees() == -given.piece.stone_value()
  }

  claim if item is :ornament(sold) {
    item.gold() == sold.piece.pure_content() + sold.wastage_weight()
      and item.rupees() == sold.making_charge() + sold.piece.stone_value()
  }
}
