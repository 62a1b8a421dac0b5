// The quantities on a bill. Each is exact, and is a type of its own, so a weight can't be added to
// money, nor carats to grams.

pub type Grams = Decimal(3)
pub type Carats = Decimal(2)
pub type Rupees = Decimal(2)
pub type Percent = Decimal(2)

// These are what one field may hold. The upper limits are far beyond any real bill, and keep a
// weight times a price within 64 bits.
pub type Weight = Grams where 0 < it <= 100_000
pub type CaratWeight = Carats where 0 < it <= 100_000
pub type Purity = Percent where 0 < it <= 100
pub type Price = Rupees where 0 <= it <= 10_000_000
pub type Amount = Rupees where 0 < it <= 10_000_000_000

// An ornament's wastage, or old gold's melting loss.
pub type Allowance = Percent where 0 <= it <= 25

// The price of 10 g of gold, which is how the bazaar quotes it.
pub type Rate = Rupees where 0 < it <= 10_000_000

// The gold that a rate is quoted for, and the parts in a thousand of it that are pure.
pub table Fineness | label: Str | parts: Int {
  pure             | "pure"     | 1000
  gold_999         | "999"      | 999
  gold_995         | "995"      | 995
}

// Divides to the nearest whole number, with a half going up. Every figure on a bill is rounded
// here.
pub fn nearest(dividend: Int, divisor: Int) -> Int {
  require dividend >= 0 and divisor > 0

  (dividend + divisor / 2) / divisor
}
