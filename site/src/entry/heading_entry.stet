// What has been typed about whose bill it is, what it opens with, and their usual terms.
import time
import unicode
import ../rules/account { Heading, UsualTerms }
import ../rules/bill { Balance }
import ../rules/item { Party }
import ../rules/names { name_key }
import ../rules/new_bill { NewBill, Source, Start }
import ../rules/units { Amount, Grams, Rupees, Weight }
import ../wording/figures
import ./typed { Problem }

pub data HeadingEntry {
  customer: Text = "",
  date: time.Date?,
  gold: Text = "",
  gold_debtor: Party = :customer,
  rupees: Text = "",
  rupee_debtor: Party = :customer,
  wastage: Text = "",
  making: Text = "",
}

pub fn HeadingEntry.from_heading(heading: Heading) -> HeadingEntry {
  (gold, rupees) = (heading.opening.gold, heading.opening.rupees)
  HeadingEntry {
    customer: heading.customer,
    date: heading.date,
    gold: "{gold.abs()}",
    gold_debtor: if gold < 0 { :shop } else { :customer },
    rupees: figures.for_field(rupees.abs()),
    rupee_debtor: if rupees < 0 { :shop } else { :customer },
    wastage: figures.allowance_for_field(heading.usual.wastage),
    making: figures.price_for_field(heading.usual.making),
  }
}

fn is_nothing(text: Str) -> Bool { text.is_blank() or Grams.read(text.trim()) == some(0) }

fn HeadingEntry.opening(self) -> Balance {
  gold: Grams = if is_nothing(@gold) { 0 } else { typed.weight(@gold, :opening_gold) }
  rupees: Rupees = if is_nothing(@rupees) { 0 } else { typed.amount(@rupees, :opening_rupees) }
  Balance {
    gold: if @gold_debtor is :shop { -gold } else { gold },
    rupees: if @rupee_debtor is :shop { -rupees } else { rupees },
  }
}

fn HeadingEntry.usual(self) -> UsualTerms {
  UsualTerms {
    wastage: typed.allowance(@wastage, :usual_wastage),
    making: typed.price(@making, :usual_making),
  }
}

fn HeadingEntry.name_and_date(self) -> (Text, time.Date) {
  customer = unicode.trim(@customer)
  if name_key(customer).is_empty() {
    fail Problem { field: :customer, message: "Enter the customer's name." }
  }

  date = @date else fail Problem { field: :date, message: "Enter the bill's date." }
  (customer, date)
}

// Balances that are `carried` from an earlier bill take the place of any that were typed.
pub fn HeadingEntry.heading(self, carried: Balance?) -> Heading {
  (customer, date) = @name_and_date()
  Heading { customer, date, opening: carried else @opening(), usual: @usual() }
}

// A bill that has a `source` has no fields for balances or terms, so any that were typed before the
// customer's name aren't read.
pub fn HeadingEntry.new_bill(self, source: Source?) -> NewBill {
  (customer, date) = @name_and_date()
  start: Start = if source is some(bill) { :carried(bill) } else { :first(@opening(), @usual()) }
  NewBill { customer, date, start }
}

test "a heading that's opened and saved again is the same" (
  gold: Weight,
  rupees: Amount,
  date: time.Date,
  usual: UsualTerms,
) {
  opening = Balance { gold: gold * each(-1, 0, 1), rupees: rupees * each(-1, 0, 1) }
  heading = Heading { customer: "Shah", date, opening, usual }
  expect HeadingEntry.from_heading(heading).heading(none) == heading
}

test "a name has to have something to print" (date: time.Date) {
  entry = HeadingEntry { customer: each("", " \u{a0}", "\u{200b}"), date }
  expect entry.heading(none) fails Problem { message: "Enter the customer's name.", .. }
  expect entry.new_bill(none) fails Problem { message: "Enter the customer's name.", .. }
}
