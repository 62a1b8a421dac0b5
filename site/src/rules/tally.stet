// Follows each side's fine gold to where it ends up. Usually only the customer owes any, but one
// who hands in more than they owe is owed the rest by the shop.
import ./item { Item, Party }
import ./units { Grams }

// All the fine gold on a bill, added up by kind.
pub data Tally { taken: Grams, handed_in: Grams, customer_converted: Grams, shop_converted: Grams }

pub fn taken(item: Item) -> Grams {
  if item is :ornament(ornament) { ornament.fine() } else { 0 }
}

pub fn handed_in(item: Item) -> Grams {
  if item is :old_gold(old_gold) { old_gold.fine() } else { 0 }
}

pub fn converted(item: Item, payer: Party) -> Grams {
  if item is :conversion(conversion) and conversion.payer == payer { conversion.fine } else { 0 }
}

// Gold that was owed from before counts as taken, and gold in credit as handed in.
pub fn Tally.new(opening: Grams, items: [Item]) -> Tally {
  claim result.taken >= 0 and result.handed_in >= 0
  claim result.customer_converted >= 0 and result.shop_converted >= 0
  claim result.taken - result.handed_in - result.customer_converted + result.shop_converted
    == opening + items.sum(item => item.gold())

  Tally {
    taken: max(opening, 0) + items.sum(taken),
    handed_in: max(-opening, 0) + items.sum(handed_in),
    customer_converted: items.sum(item => converted(item, :customer)),
    shop_converted: items.sum(item => converted(item, :shop)),
  }
}

// What became of the gold that one side owed.
pub data Settlement { owed: Grams, in_metal: Grams, converted: Grams, outstanding: Grams }

// `outstanding` is below zero if some gold would be settled twice, which a Bill never allows.
pub fn Tally.settlement(self, debtor: Party) -> Settlement {
  (owed, in_rupees) = match debtor {
    :customer => (@taken, @customer_converted)
    :shop => (@handed_in, @shop_converted)
  }

  in_metal = min(@taken, @handed_in)
  Settlement { owed, in_metal, converted: in_rupees, outstanding: owed - in_metal - in_rupees }
}

// The gold that's converted though it isn't owed, or is settled in metal as well.
pub fn Tally.overconverted(self) -> Grams {
  max(-@settlement(:customer).outstanding, 0) + max(-@settlement(:shop).outstanding, 0)
}

// The rule itself: each side converts no more than it still owes once the metal has been counted.
pub spec fn nothing_is_settled_twice(opening: Grams, items: [Item]) -> Bool {
  after_metal = opening + items.sum(taken) - items.sum(handed_in)
  items.sum(item => converted(item, :customer)) <= max(after_metal, 0)
    and items.sum(item => converted(item, :shop)) <= max(-after_metal, 0)
}
