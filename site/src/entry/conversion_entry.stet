// What has been typed about a conversion.
import ../rules/item { Conversion, Item, gold_bought_by }
import ../rules/units { Fineness, Grams, Rate, Weight }
import ../wording/figures
import ./typed { Problem }

// A portion is agreed either as a weight, or as what a sum of money will pay for.
pub table Measure | label: Str {
  grams           | "grams"
  rupees          | "rupees' worth"
}

pub data ConversionEntry {
  portion: Text = "",
  measure: Measure = :grams,
  rate: Text = "",
  fineness: Fineness = :pure,
}

pub fn ConversionEntry.from_conversion(agreed: Conversion) -> ConversionEntry {
  ConversionEntry {
    portion: "{agreed.fine}",
    rate: figures.for_field(agreed.rate),
    fineness: agreed.fineness,
  }
}

// What the form opens with. The day's `price` and `fineness` are offered only for a new conversion.
pub fn ConversionEntry.opened(saved: Item?, price: Rate?, fineness: Fineness) -> ConversionEntry {
  claim if saved is some(:conversion(agreed)) { result == ConversionEntry.from_conversion(agreed) }

  if saved is some(:conversion(agreed)) { return ConversionEntry.from_conversion(agreed) }
  ConversionEntry { rate: price.map(rate => figures.for_field(rate)) else "", fineness }
}

fn ConversionEntry.fine(self) -> Weight {
  if @measure is :grams { return typed.weight(@portion, :fine) }
  bought = gold_bought_by(typed.amount(@portion, :fine), typed.rate(@rate, :rate), @fineness)
  Weight.of(bought)
    else fail Problem { field: :fine, message: "That has to pay for between 0.001 g and 100 kg." }
}

// Whoever owes the gold `balance` is the one who pays for the portion.
pub fn ConversionEntry.conversion(self, balance: Grams) -> Conversion {
  // The rate and its fineness are those in their fields, whatever is typed for the portion.
  claim if succeeds {
    typed.rate(@rate, :rate) returns rate and result.rate == rate and result.fineness == @fineness
  }

  claim if succeeds {
    result.fine <= if result.payer is :customer { balance } else { -balance }
  }

  // The gold that a sum buys never costs more than that sum, and any more gold would.
  claim if succeeds and @measure is :rupees {
    typed.amount(@portion, :fine) returns sum and result.value() <= sum and every more: Weight {
      more <= result.fine or Conversion { ..result, fine: more }.value() > sum
    }
  }

  if balance == 0 {
    fail Problem { field: :fine, message: "No gold is outstanding on this bill." }
  }

  fine = @fine()
  if fine > balance.abs() {
    fail Problem { field: :fine, message: "Only {figures.grams(balance.abs())} is outstanding." }
  }

  Conversion {
    fine,
    rate: typed.rate(@rate, :rate),
    fineness: @fineness,
    payer: if balance > 0 { :customer } else { :shop },
  }
}

// Whatever the day's price is, and whatever portion is typed, a saved conversion keeps its rate
// and its fineness, unless the clerk changes those too.
pub proof fn an_agreed_rate_is_kept(
  agreed: Conversion,
  price: Rate?,
  fineness: Fineness,
  edited: ConversionEntry,
  balance: Grams,
) {
  require edited.rate == ConversionEntry.opened(:conversion(agreed), price, fineness).rate
  require edited.fineness == ConversionEntry.opened(:conversion(agreed), price, fineness).fineness
  claim if edited.conversion(balance) returns saved {
    saved.rate == agreed.rate and saved.fineness == agreed.fineness
  }

  typed.a_rate_reads_back(agreed.rate, :rate)
}

// If nothing is typed, it's taken just as it was, so long as its gold is still owed.
pub proof fn an_untouched_conversion_is_the_same(
  agreed: Conversion,
  price: Rate?,
  fineness: Fineness,
  balance: Grams,
) {
  require agreed.fine <= if agreed.payer is :customer { balance } else { -balance }
  claim ConversionEntry.opened(:conversion(agreed), price, fineness).conversion(balance) == agreed

  typed.a_rate_reads_back(agreed.rate, :rate)
}

test "a conversion that's opened and saved again keeps its weight, its rate and its fineness" (
  agreed: Conversion,
  price: Rate?,
  fineness: Fineness,
) {
  balance = if agreed.payer is :customer { agreed.fine } else { -agreed.fine }
  expect ConversionEntry.opened(:conversion(agreed), price, fineness).conversion(balance) == agreed
}

test "a new conversion is at the day's price, and has no rate if there's none" (
  price: Rate,
  fineness: Fineness,
) {
  offered = ConversionEntry { ..ConversionEntry.opened(none, price, fineness), portion: "1" }
  expect offered.conversion(5) == Conversion { fine: 1, rate: price, payer: :customer, fineness }
  expect ConversionEntry.opened(none, none, fineness) == ConversionEntry { fineness }
}
