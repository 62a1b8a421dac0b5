// A customer's bills, each of which opens with the balances that the one before it closed with.
// Only the latest can be changed, so gold that's left outstanding is never open on two bills.
import json { Json }
import time
import ./bill { Balance, Bill }
import ./item { Item }
import ./tally { nothing_is_settled_twice }
import ./units { Allowance, Price }

// What a new ornament's form opens with for this customer. `making` is for each net gram. No bill
// knows these, so they can't reach a total.
pub data UsualTerms { wastage: Allowance = 0, making: Price = 0 }

pub data Heading { customer: Text, date: time.Date, opening: Balance, usual: UsualTerms }

// `seen` is what the clerk's form opened with, which is none for a new line.
pub type Change =
  | put(id: Text, item: Item, seen: Item?)
  | remove(id: Text, seen: Item)
  | set_heading(heading: Heading, seen: Heading)

// The change would alter balances that have been carried from one bill to the next.
pub data AlreadyCarried {}

// What the change would replace is no longer what the clerk saw.
pub data ChangedMeanwhile {}

// The bill would be dated before this one, which it's carried from.
pub data Backdated { number: Int, date: time.Date }

pub type Account {
  pub readonly customer: Text,
  pub readonly bills: List<Bill>,
  pub readonly usual: UsualTerms,
}
  claim @bills.size > 0
  claim every i in 1..@bills.size { @bills[i - 1].number < @bills[i].number }
  claim every i in 1..@bills.size { @bills[i - 1].closes_at(@bills[i].opening) }

pub fn Account.new(customer: Str, first: Bill, usual: UsualTerms = UsualTerms {}) -> Account {
  Account { customer, bills: [first], usual }
}

pub fn Account.latest(self) -> read Bill { @bills[@bills.size - 1] }

pub fn Account.heading(self) -> Heading {
  Heading { customer: @customer, date: @latest().date, opening: @latest().opening, usual: @usual }
}

// The number of the bill that this one's balances came from, and of the one that they went to.
pub fn Account.brought_from(self, number: Int) -> Int? {
  claim if number == @bills[0].number { result is none }
  claim every i in 1..@bills.size {
    if number == @bills[i].number { result == @bills[i - 1].number }
  }

  @bills.last_where(it => it.number < number)?.number
}

pub fn Account.carried_to(self, number: Int) -> Int? {
  claim if number == @latest().number { result is none }
  claim every i in 1..@bills.size {
    if number == @bills[i - 1].number { result == @bills[i].number }
  }

  @bills.first_where(it => it.number > number)?.number
}

// Whether this bill can still be changed, carried forward or deleted.
pub fn Account.is_open(self, number: Int) -> Bool {
  // A bill is closed exactly when its balances have gone to another.
  claim every bill in @bills {
    if number == bill.number { result == (@carried_to(number) is none) }
  }

  number == @latest().number
}

spec fn Account.alters_what_is_carried(self, number: Int, change: Change) -> Bool {
  number != @latest().number
    or (change is :set_heading(heading, _)
      and @bills.size > 1
      and heading.opening != @latest().opening)
}

fn Account.is_as_seen(self, change: Change) -> Bool {
  match change {
    :put(id, _, seen) => @latest().items.get(id) == seen
    :remove(id, seen) => @latest().items.get(id) == seen
    :set_heading(_, seen) => @heading() == seen
  }
}

// Saved bills may be out of order already, so a date that's left alone doesn't count.
spec fn Account.is_backdated_by(self, change: Change) -> Bool {
  change is :set_heading(heading, _)
    and heading.date != @latest().date
    and @bills.size > 1
    and heading.date < @bills[@bills.size - 2].date
}

spec fn Account.dates_are_in_order(self) -> Bool {
  every i in 1..@bills.size { @bills[i - 1].date <= @bills[i].date }
}

// Whether the bill would still settle no gold twice, if the change were made.
spec fn settles_once(bill: Bill, change: Change) -> Bool {
  match change {
    :put(id, item, _) => bill.has_room_for(id, item)
    :remove(id, _) => bill.can_spare(id)
    :set_heading(heading, _) => nothing_is_settled_twice(heading.opening.gold, bill.items.values())
  }
}

fn refuse_backdating(date: time.Date, earlier: Bill) {
  if date < earlier.date {
    fail Backdated { number: earlier.number, date: earlier.date }
  }
}

// `number` is the bill that the clerk had in view, since another tab may have started a newer.
pub fn Account.change(edit self, number: Int, change: Change) {
  claim if number != old @latest().number { fails }
  claim if fails { identical(self, old self) }
  claim @bills.size == old @bills.size
  claim every i in 0..@bills.size - 1 { identical(@bills[i], (old @bills)[i]) }

  // The change that was asked for is made, and no other.
  spec before = old @latest()
  claim if succeeds and change is :put(id, item, _) {
    @latest().items.get(id) == item and @latest().differs_only_at(before, id)
  }

  claim if succeeds and change is :remove(id, _) {
    not @latest().items.has(id) and @latest().differs_only_at(before, id)
  }

  claim if succeeds and change is :set_heading(heading, _) {
    heading == Heading {
      customer: @customer,
      date: @latest().date,
      opening: @latest().opening,
      usual: @usual,
    }
      and @latest().number == number
      and identical(@latest().items, before.items)
  }

  claim change is :set_heading(_, _) or (@customer == old @customer and @usual == old @usual)

  // Other usual terms, or another name, move no figure on any bill.
  claim if change is :set_heading(heading, _)
      and heading.date == before.date
      and heading.opening == before.opening {
    identical(@bills, old @bills)
  }

  claim if old @dates_are_in_order() { @dates_are_in_order() }

  // Nothing is replaced, removed or brought back but what the clerk saw.
  claim if succeeds {
    match change {
      :put(id, _, seen) => before.items.get(id) == seen
      :remove(id, seen) => before.items.get(id) == seen
      :set_heading(_, seen) => seen == Heading {
        customer: old @customer,
        date: before.date,
        opening: before.opening,
        usual: old @usual,
      }
    }
  }

  // A change is refused only for that, or if it would alter carried balances, date the bill before
  // the one that it's carried from, or settle gold twice.
  claim succeeds
    == (old @is_as_seen(change)
      and not old @alters_what_is_carried(number, change)
      and not old @is_backdated_by(change)
      and settles_once(before, change))

  if number != @latest().number { fail AlreadyCarried {} }
  if not @is_as_seen(change) { fail ChangedMeanwhile {} }
  last = @bills.size - 1
  if change is :set_heading(heading, _) and last > 0 and heading.date != @latest().date {
    refuse_backdating(heading.date, @bills[last - 1])
  }

  edit bill = @bills[last]
  match change {
    :put(id, item, _) => bill.put(id, item)
    :remove(id, _) => bill.remove(id)
    :set_heading(heading, _) => {
      if last > 0 and heading.opening != bill.opening { fail AlreadyCarried {} }
      bill.set_opening(heading.opening)
      bill.set_date(heading.date)
      @customer = heading.customer
      @usual = heading.usual
    }
  }
}

// Closes the latest bill, and carries both of its balances into a new one.
pub fn Account.carry_forward(edit self, number: Int, date: time.Date) {
  require number > @latest().number
  claim succeeds == (date >= old @latest().date)
  claim if fails { identical(self, old self) } else { @bills.size == old @bills.size + 1 }
  claim if old @dates_are_in_order() { @dates_are_in_order() }
  claim @latest().closing() == old @latest().closing()
  claim every i, bill in old @bills { identical(@bills[i], bill) }
  claim if succeeds {
    @latest().number == number and @latest().date == date and @latest().items.is_empty()
  }

  claim @customer == old @customer and @usual == old @usual

  refuse_backdating(date, @latest())
  @bills.push(Bill(number, date, opening: @latest().closing()))
}

// Returns the account without its latest bill, which opens the one before again. It's none if that
// was the only bill.
pub fn Account.without(self, number: Int) -> Account? {
  claim succeeds == (number == @latest().number)
  claim if succeeds { (result is none) == (@bills.size == 1) }

  // Deleting one bill loses no other, nor anything that was settled on it.
  claim if succeeds and result is some(rest) {
    rest.customer == @customer
      and rest.usual == @usual
      and identical(rest.bills + [@latest()], @bills)
  }

  if number != @latest().number { fail AlreadyCarried {} }
  if @bills.size == 1 { return none }
  Account { customer: @customer, bills: @bills[..@bills.size - 1], usual: @usual }
}

spec fn gold_on(bill: Bill) -> Int { bill.items.values().sum(item => item.gold()).units }
spec fn rupees_on(bill: Bill) -> Int { bill.items.values().sum(item => item.rupees()).units }

// However often a balance has been carried, each bill closes at what the first opened with and
// every line since, counted once.
pub proof fn every_line_is_counted_once(account: Account, last: Int) {
  require 0 <= last < account.bills.size

  spec opening = account.bills[0].opening
  spec bills = account.bills[..last + 1]
  claim account.bills[last].closing().gold.units == opening.gold.units + bills.sum(gold_on)
  claim account.bills[last].closing().rupees.units == opening.rupees.units + bills.sum(rupees_on)

  opens_with_every_earlier_line(account, last)
}

proof fn opens_with_every_earlier_line(account: Account, at: Int) {
  require 0 <= at < account.bills.size

  spec bills = account.bills
  claim bills[at].opening.gold.units == bills[0].opening.gold.units + bills[..at].sum(gold_on)
  claim bills[at].opening.rupees.units == bills[0].opening.rupees.units + bills[..at].sum(rupees_on)

  if at > 0 { opens_with_every_earlier_line(account, at - 1) }
}

// A saved account is read only if each of its bills follows on from the one before.
pub data SavedAccount { customer: Text, bills: List<Bill>, usual: UsualTerms = UsualTerms {} }
pub SavedAccount is Json

pub Account is StandIn {
  As = SavedAccount

  fn stand_in(self) -> SavedAccount {
    claim result.customer == @customer
      and result.usual == @usual
      and identical(result.bills, @bills)

    SavedAccount { customer: @customer, bills: @bills, usual: @usual }
  }

  fn from_stand_in(take value: SavedAccount) -> Account? {
    spec saved = old value
    spec follow_on = every i in 1..saved.bills.size {
      saved.bills[i - 1].number < saved.bills[i].number
        and saved.bills[i - 1].closes_at(saved.bills[i].opening)
    }

    claim (result is not none) == (saved.bills.size > 0 and follow_on)
    claim if result is some(account) {
      account.customer == saved.customer
        and account.usual == saved.usual
        and identical(account.bills, saved.bills)
    }

    SavedAccount { customer, bills, usual } = take value
    if bills.is_empty() { return none }
    for i in 1..bills.size {
      if bills[i].number <= bills[i - 1].number { return none }
      if bills[i].opening != bills[i - 1].closing() { return none }
    }

    Account { customer, bills, usual }
  }
}
