// A bill, which refuses any change that would settle the same gold twice.
import json { Json }
import time
import ./item { Item, Party }
import ./tally { Settlement, Tally, nothing_is_settled_twice }
import ./units { Grams, Rupees }

// What the customer owes. A figure below zero is what the shop owes them.
pub data Balance { gold: Grams = 0, rupees: Rupees = 0 }

// The change would have left this much more gold converted than there was to convert.
pub data Overconverted { excess: Grams }

pub type Bill {
  pub readonly number: Int,
  pub readonly date: time.Date,
  pub readonly opening: Balance = Balance {},
  // The lines by their ids, in the order that they were entered.
  pub readonly items: Map<Text, Item> = Map(),
}
  claim nothing_is_settled_twice(@opening.gold, @items.values())

pub fn Bill.new(number: Int, date: time.Date, opening: Balance = Balance {}) -> Bill {
  claim result.number == number and result.date == date and result.closing() == opening

  Bill { number, date, opening }
}

pub spec fn Bill.closes_at(self, balance: Balance) -> Bool {
  balance.gold == @opening.gold + @items.values().sum(item => item.gold())
    and balance.rupees == @opening.rupees + @items.values().sum(item => item.rupees())
}

pub fn Bill.closing(self) -> Balance {
  claim @closes_at(result)

  Balance {
    gold: @opening.gold + @items.values().sum(item => item.gold()),
    rupees: @opening.rupees + @items.values().sum(item => item.rupees()),
  }
}

// What a form starts from, so that a line that's being changed isn't counted twice.
pub fn Bill.closing_without(self, id: Str) -> Balance {
  claim match @items.get(id) {
    none => result == @closing()
    some(line) => result.gold + line.gold() == @closing().gold
      and result.rupees + line.rupees() == @closing().rupees
  }

  item = @items.get(id) else return @closing()
  Balance { gold: @closing().gold - item.gold(), rupees: @closing().rupees - item.rupees() }
}

pub fn Bill.settlement(self, debtor: Party) -> Settlement {
  // Every milligram that's owed is in exactly one of three places.
  claim result.owed == result.in_metal + result.converted + result.outstanding
  claim result.in_metal >= 0 and result.converted >= 0 and result.outstanding >= 0

  // What's owed and what's converted are just what the bill's lines say.
  claim result.converted == @items.values().sum(item => tally.converted(item, debtor))
  claim result.owed == match debtor {
    :customer => max(@opening.gold, 0) + @items.values().sum(tally.taken)
    :shop => max(-@opening.gold, 0) + @items.values().sum(tally.handed_in)
  }

  // What's outstanding is the gold balance at the foot of the bill.
  claim result.outstanding == match debtor {
    :customer => max(@closing().gold, 0)
    :shop => max(-@closing().gold, 0)
  }

  Tally(@opening.gold, @items.values()).settlement(debtor)
}

// Who still owes gold once the metal has been counted, before any is converted.
pub fn Bill.debtor(self) -> Party {
  // The other side's gold is all settled in metal, so showing just this side hides nothing.
  claim every other: Party {
    other == result or @settlement(other).in_metal == @settlement(other).owed
  }

  if @settlement(:shop).owed > @settlement(:customer).owed { :shop } else { :customer }
}

fn refuse_overconversion(opening: Balance, items: Map<Text, Item>) {
  claim succeeds == nothing_is_settled_twice(opening.gold, items.values())

  excess = Tally(opening.gold, items.values()).overconverted()
  if excess > 0 { fail Overconverted { excess } }
}

// Nothing but the line that has this id differs from `before`, so each other conversion keeps its
// weight and its agreed rate.
pub spec fn Bill.differs_only_at(self, before: Bill, id: Str) -> Bool {
  @number == before.number
    and @date == before.date
    and @opening == before.opening
    and every other: Text { other == id or @items.get(other) == before.items.get(other) }
}

spec fn Bill.settles_once_with(self, lines: [MapEntry<Text, Item>]) -> Bool {
  nothing_is_settled_twice(@opening.gold, lines.map(line => line.value))
}

// Whether no gold would be settled twice with this line put in, or with that one taken out.
pub spec fn Bill.has_room_for(self, id: Str, item: Item) -> Bool {
  @settles_once_with(SpecMap.of(@items).with_entry(id, item).entry_list())
}

pub spec fn Bill.can_spare(self, id: Str) -> Bool {
  @settles_once_with(SpecMap.of(@items).entry_list().filter(line => line.key != id))
}

// Adds a line, or replaces the one that has this id. So a form that's sent twice adds one line.
pub fn Bill.put(edit self, id: Str, item: Item) {
  claim succeeds == old @has_room_for(id, item)
  claim if fails { identical(self, old self) } else { @items.get(id) == item }
  claim identical(self, Bill { ..old self, items: @items })

  // No other line changes, so each conversion keeps its weight and its agreed rate.
  claim every other: Text { other == id or @items.get(other) == (old @items).get(other) }

  // A new conversion is taken exactly when that much is still outstanding.
  claim if item is :conversion(conversion) and not (old @items).has(id) {
    succeeds == (conversion.fine <= old @settlement(conversion.payer).outstanding)
  }

  var items = copy @items
  items[id] = item
  refuse_overconversion(@opening, items)
  @items = items
}

pub fn Bill.remove(edit self, id: Str) {
  claim succeeds == old @can_spare(id)
  claim if fails { identical(self, old self) } else { not @items.has(id) }
  claim identical(self, Bill { ..old self, items: @items })
  claim every other: Text { other == id or @items.get(other) == (old @items).get(other) }

  var items = copy @items
  items.retain((other, _) => other != id)
  refuse_overconversion(@opening, items)
  @items = items
}

pub fn Bill.set_opening(edit self, opening: Balance) {
  claim succeeds == nothing_is_settled_twice(opening.gold, @items.values())
  claim identical(self, Bill { ..old self, opening: if fails { old @opening } else { opening } })

  refuse_overconversion(opening, @items)
  @opening = opening
}

pub fn Bill.set_date(edit self, date: time.Date) { @date = date }

// A saved bill is checked again as it's read, since anyone may have edited it.
pub data SavedBill { number: Int, date: time.Date, opening: Balance, items: Map<Text, Item> }
pub SavedBill is Json

spec fn Bill.is_saved_as(self, saved: SavedBill) -> Bool {
  @number == saved.number
    and @date == saved.date
    and @opening == saved.opening
    and identical(@items, saved.items)
}

pub Bill is StandIn {
  As = SavedBill

  fn stand_in(self) -> SavedBill {
    claim @is_saved_as(result)

    SavedBill { number: @number, date: @date, opening: @opening, items: @items }
  }

  fn from_stand_in(take value: SavedBill) -> Bill? {
    spec saved = old value
    claim (result is not none) == nothing_is_settled_twice(saved.opening.gold, saved.items.values())
    claim if result is some(bill) { bill.is_saved_as(saved) }

    SavedBill { number, date, opening, items } = take value
    refuse_overconversion(opening, items) catch _ { return none }
    Bill { number, date, opening, items }
  }
}
