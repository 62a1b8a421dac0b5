// The order in which a bill lists its lines, and the two totals that run down it.
import ./bill { Balance, Bill }
import ./item { Item }

pub table Section | title: Str            | add_label: Str {
  ornaments       | "Ornaments"           | "Add ornament"
  old_gold        | "Gold handed in"      | "Add old gold"
  conversions     | "Converted to rupees" | "Convert gold"
  payments        | "Payments"            | "Add payment"
}

pub fn section_of(item: Item) -> Section {
  match item {
    :ornament(_) => :ornaments
    :old_gold(_) => :old_gold
    :conversion(_) => :conversions
    :payment(_) => :payments
  }
}

// What the customer owes once this section and those above it are counted.
pub fn running_total(bill: Bill, through: Section) -> Balance {
  claim if through is :payments { result == bill.closing() }

  counted = bill.items.values().filter(item => Int(section_of(item)) <= Int(through))
  Balance {
    gold: bill.opening.gold + counted.sum(item => item.gold()),
    rupees: bill.opening.rupees + counted.sum(item => item.rupees()),
  }
}
