// Reads the numbers that a clerk types. Anything that could be meant in two ways is refused, and
// nothing is rounded.
import ../rules/units {
  Allowance, Amount, CaratWeight, Carats, Grams, Percent, Price, Purity, Rate, Rupees, Weight,
}
import ../wording/figures

part proofs/typed

pub type Field =
  | customer
  | date
  | opening_gold
  | opening_rupees
  | usual_wastage
  | usual_making
  | gross
  | purity
  | wastage
  | loss
  | making
  | stone_weight(Int)
  | stone_price(Int)
  | fine
  | rate
  | amount

// What's wrong with a form, and the field to show it under, if it's about just one.
pub data Problem { field: Field?, message: Text }

// The purities that hallmarks stand for, which aren't exactly so many parts in 24.
table hallmark(karats: Str) -> Percent? {
  "24" => 99.9
  "23" => 95.8
  "22" => 91.6
  "21" => 87.5
  "20" => 83.3
  "18" => 75
  "14" => 58.5
  "9"  => 37.5
  else => none
}

// Decimal.read would also take a sign or an exponent.
fn plain<D: Decimal>(text: Str) -> D? {
  if not text.trim().bytes.all(byte => byte is '0'..='9' | '.') { return none }
  D.read(text.trim())
}

fn without_rupee_sign(text: Str) -> Str { text.trim().trim_prefix("₹").trim_suffix("₹").trim() }

// Commas have to mark lakhs or thousands, so that "12,50" isn't taken for 1,250.
fn money(text: Str) -> Rupees? {
  (whole, paise) = without_rupee_sign(text).cut('.')
  if whole.is_empty() and paise is none { return none }
  number = try plain<Rupees>("{whole.replace(",", "")}.{paise else "00"}")
  rupees = number.units / 100
  if whole.has(',') and whole != figures.in_lakhs(rupees) and whole != rupees.with_commas() {
    return none
  }

  number
}

pub fn weight(text: Str, field: Field) -> Weight {
  grams = plain<Grams>(text)
    else fail Problem { field, message: "Enter grams to the milligram, such as 12.345." }
  Weight.of(grams) else fail Problem { field, message: "Enter from 0.001 g to 100 kg." }
}

pub fn carats(text: Str, field: Field) -> CaratWeight {
  number = plain<Carats>(text)
    else fail Problem { field, message: "Enter carats to two places, such as 1.25." }
  CaratWeight.of(number) else fail Problem { field, message: "Enter from 0.01 to 100000 carats." }
}

fn rupees(text: Str, field: Field) -> Rupees {
  money(text) else fail Problem { field, message: "Enter rupees, such as 1,42,500 or 650.50." }
}

// A blank price means that there's no charge.
pub fn price(text: Str, field: Field) -> Price {
  if text.is_blank() { return 0 }
  Price.of(rupees(text, field)) else fail Problem { field, message: "Enter up to ₹1 crore." }
}

pub fn rate(text: Str, field: Field) -> Rate {
  Rate.of(rupees(text, field)) else fail Problem { field, message: "Enter from ₹0.01 to ₹1 crore." }
}

pub fn amount(text: Str, field: Field) -> Amount {
  Amount.of(rupees(text, field))
    else fail Problem { field, message: "Enter from ₹0.01 to ₹1,000 crore." }
}

// A blank wastage or melting loss means that there's none. Three decimals are refused even if the
// last is 0, since "4.000" is likely to be grams.
pub fn allowance(text: Str, field: Field) -> Allowance {
  if text.is_blank() { return 0 }
  unreadable = Problem { field, message: "Enter a percent from 0 to 25, such as 4 or 1.75." }
  digits = text.trim().trim_suffix("%").trim()
  if digits.cut('.').1 is some(decimals) and decimals.size > 2 { fail unreadable }
  percent = plain<Percent>(digits) else fail unreadable
  Allowance.of(percent) else fail unreadable
}

// Takes karats ("22K"), parts in a thousand ("916") or a percentage ("91.6").
pub fn purity(text: Str) -> Purity {
  unreadable = Problem { field: :purity, message: "Enter a purity such as 22K, 916 or 91.6." }
  percent = percent_in(text.trim().lower_ascii()) else fail unreadable
  Purity.of(percent) else fail unreadable
}

// What to write in place of a number that may be meant as karats.
fn advice_on(karats: Percent) -> Problem {
  whole = karats.units / 100
  message = if karats.units % 100 == 0 and hallmark("{whole}") is not none {
    "Karats or percent? Write {whole}K or {whole}%."
  } else {
    "This page doesn't know those karats. Enter a percent with its % sign, or parts in a thousand."
  }

  Problem { field: :purity, message }
}

fn percent_in(text: Str) -> Percent? {
  if text.strip_suffix("k") is some(karats) {
    return hallmark(karats.trim()) else fail advice_on(try plain<Percent>(karats))
  }

  if text.strip_suffix("%") is some(digits) { return plain<Percent>(digits) }

  number = try plain<Percent>(text)
  if 1 <= number <= 24 { fail advice_on(number) }
  if number < 1 { return none }
  if number <= 100 { return number }
  if number.units % 10 == 0 { Percent.units(number.units / 10) } else { none }
}
