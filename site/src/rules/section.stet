// The order in which a bill lists its lines, and the two totals that run down it.
import ./bill { Balance, Bill }
import ./item { Item }

pub table Section | title: Str            | add_label: Str {
  ornaments       | "Ornaments"           | "Add ornament"
  old_gold        | "Gold handed in"      | "Add old gold"
  conversions     | "Converted to rupees" | "Convert gold"
  payments        | "Payments"            | "Add payment"
}

pub fn section_of(item: Item) -> Section {
  match item {
    :ornament(_) => :ornaments
    :old_gold(_) => :old_gold
    :conversion(_) => :conversions
    :payment(_) => :payments
  }
}

// What the customer owes once this section and those above it are counted.
pub fn running_total(bill: Bill, through: Section) -> Balance {
  claim if through is :payments { result == bill.closing() }

  counted = bill.items.values().filter(item => Int(section_of(item)) <= Int(through))
  Balance {
    gold: bill.opening.gold + counted.sum(item => item.gold()),
    rupees: bill.opening.rupees + counted.sum(item => item.rupees()),
  }
}

// Whether a customer who adds a section's lines to the total `above` them gets the one below.
spec fn adds_up(bill: Bill, section: Section, above: Balance) -> Bool {
  lines = bill.items.values().filter(item => section_of(item) == section)
  running_total(bill, section).gold == above.gold + lines.sum(item => item.gold())
    and running_total(bill, section).rupees == above.rupees + lines.sum(item => item.rupees())
}

pub proof fn the_first_section_adds_up(bill: Bill) { claim adds_up(bill, :ornaments, bill.opening) }

pub proof fn each_later_section_adds_up(bill: Bill, previous: Section, section: Section) {
  require Int(previous) + 1 == Int(section)
  claim adds_up(bill, section, running_total(bill, previous))

  sums_split(bill, previous, section)
}

proof fn sums_split(bill: Bill, previous: Section, section: Section) {
  require Int(previous) + 1 == Int(section)

  spec through = bill.items.values().filter(item => Int(section_of(item)) <= Int(section))
  spec above = bill.items.values().filter(item => Int(section_of(item)) <= Int(previous))
  spec within = bill.items.values().filter(item => section_of(item) == section)
  claim through.sum(it => it.gold()) == above.sum(it => it.gold()) + within.sum(it => it.gold())
  claim through.sum(it => it.rupees())
    == above.sum(it => it.rupees()) + within.sum(it => it.rupees())
}
