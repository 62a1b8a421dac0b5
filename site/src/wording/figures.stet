// Weights and money as an Indian bill writes them, whatever the browser's language.
import time
import ../rules/units { Allowance, Fineness, Grams, Price, Rupees }

part proofs/figures

const month_names = "Jan Feb Mar Apr May Jun Jul Aug Sep Oct Nov Dec".words().list()

const small_numbers: List<Text> = [
  "zero", "one", "two", "three", "four", "five", "six", "seven", "eight", "nine", "ten", "eleven",
  "twelve", "thirteen", "fourteen", "fifteen", "sixteen", "seventeen", "eighteen", "nineteen",
]

const tens: List<Text> = [
  "twenty", "thirty", "forty", "fifty", "sixty", "seventy", "eighty", "ninety",
]

const scales: List<(Int, Text)> = [
  (10_000_000, "crore"), (100_000, "lakh"), (1000, "thousand"), (100, "hundred"),
]

fn sign(units: Int) -> Str {
  if units < 0 { "−" } else { "" }
}

pub fn grams(weight: Grams) -> Text { "{sign(weight.units)}{weight.abs()} g" }

pub spec fn without_commas(text: [u8]) -> [u8] { text.filter(byte => byte != ',') }

// The last three digits are one group, and the rest go in pairs, as in 1,23,45,678.
pub fn in_lakhs(number: Int) -> Text {
  claim if number >= 0 { without_commas(result) == decimal(number) }

  if number < 1000 { return "{number}" }
  proof last_three_digits(number)
  var text = (number % 1000).zero_pad(3), rest = number / 1000
  while rest >= 100 {
    invariant rest > 0 and decimal(rest) + without_commas(text) == decimal(number)

    proof last_two_digits(rest)
    text = "{(rest % 100).zero_pad(2)},{text}"
    rest /= 100
  }

  proof digits_have_no_comma(rest)
  "{rest},{text}"
}

pub fn rupees(amount: Rupees) -> Text {
  paise = amount.units.abs()
  "{sign(amount.units)}₹{in_lakhs(paise / 100)}.{(paise % 100).zero_pad(2)}"
}

// A rate or a price, which shows its paise only if it has any.
pub fn price(amount: Rupees) -> Text { rupees(amount).replace(".00", "") }

// What follows an agreed rate, which is nothing if that's for pure gold.
pub fn for_fineness(fineness: Fineness) -> Text {
  if fineness is :pure { "" } else { " for {fineness.label}" }
}

// A field shows its own ₹.
pub fn for_field(amount: Rupees) -> Text {
  paise = amount.units.abs()
  whole = "{sign(amount.units)}{in_lakhs(paise / 100)}"
  if paise % 100 == 0 { whole } else { "{whole}.{(paise % 100).zero_pad(2)}" }
}

// A price's field is blank if there's no charge.
pub fn price_for_field(amount: Price) -> Text {
  if amount == 0 { "" } else { for_field(amount) }
}

// A wastage or a melting loss without its % sign, which shows decimals only if it has any.
pub fn allowance(percent: Allowance) -> Text {
  if percent.units % 100 == 0 { "{percent.units / 100}" } else { "{percent}" }
}

// The same for a field, which is blank if there's none.
pub fn allowance_for_field(percent: Allowance) -> Text {
  if percent == 0 { "" } else { allowance(percent) }
}

pub fn date(day: time.Date) -> Text { "{day.day} {month_names[day.month - 1]} {day.year}" }

fn number_in_words(number: Int) -> Text {
  for (size, name) in scales {
    if number < size { continue }
    start = "{number_in_words(number / size)} {name}"
    return if number % size == 0 { start } else { "{start} {number_in_words(number % size)}" }
  }

  if number < 20 { return small_numbers[number] }
  ten = tens[number / 10 - 2]
  if number % 10 == 0 { ten } else { "{ten}-{small_numbers[number % 10]}" }
}

fn counted(number: Int, one: Str, several: Str) -> Text {
  "{number_in_words(number)} {if number == 1 { one } else { several }}"
}

// These two leave out the sign, since a bill says who owes the amount.
pub fn rupees_in_words(amount: Rupees) -> Text {
  paise = amount.units.abs()
  whole = counted(paise / 100, "rupee", "rupees")
  if paise % 100 == 0 { whole } else { "{whole} and {counted(paise % 100, "paisa", "paise")}" }
}

pub fn grams_in_words(weight: Grams) -> Text {
  milligrams = weight.units.abs()
  whole = counted(milligrams / 1000, "gram", "grams")
  if milligrams % 1000 == 0 { return whole }
  "{whole} and {counted(milligrams % 1000, "milligram", "milligrams")}"
}
