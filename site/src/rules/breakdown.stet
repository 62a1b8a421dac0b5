// What a bill's rupee balance is made of.
import ./bill { Bill }
import ./item { Item }
import ./units { Rupees }

pub data Breakdown {
  opening: Rupees,
  making: Rupees,
  stones: Rupees,
  gold: Rupees,
  payments: Rupees,
}

fn making(item: Item) -> Rupees {
  if item is :ornament(ornament) { ornament.making_charge() } else { 0 }
}

fn stones(item: Item) -> Rupees {
  match item {
    :ornament(ornament) => ornament.piece.stone_value()
    :old_gold(old_gold) => -old_gold.piece.stone_value()
    else => 0
  }
}

pub fn Breakdown.new(bill: Bill) -> Breakdown {
  claim result.opening + result.making + result.stones + result.gold + result.payments
    == bill.closing().rupees

  items = bill.items.values()
  Breakdown {
    opening: bill.opening.rupees,
    making: items.sum(making),
    stones: items.sum(stones),
    gold: items.sum(item => if item is :conversion(_) { item.rupees() } else { 0 }),
    payments: items.sum(item => if item is :payment(_) { item.rupees() } else { 0 }),
  }
}
