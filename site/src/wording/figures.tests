test "rupees are grouped in lakhs and crores" {
  expect rupees(0) == "₹0.00"
  expect rupees(999.5) == "₹999.50"
  expect rupees(1000) == "₹1,000.00"
  expect rupees(100_005) == "₹1,00,005.00"
  expect rupees(-123_456_789.01) == "−₹12,34,56,789.01"
  expect rupees(-0.05) == "−₹0.05"
}

test "a price shows paise only if it has some" {
  expect price(142_000) == "₹1,42,000"
  expect price(45.5) == "₹45.50"
}

expect grams(-0.004) == "−0.004 g"
expect time.Date.of(2027, 12, 3).map(date) == "3 Dec 2027"

test "balances are spelled out" {
  expect rupees_in_words(0) == "zero rupees"
  expect rupees_in_words(-1.01) == "one rupee and one paisa"
  expect rupees_in_words(1_203_019_040.75)
    == "one hundred twenty crore thirty lakh nineteen thousand forty rupees and seventy-five paise"
  expect grams_in_words(21.105) == "twenty-one grams and one hundred five milligrams"
  expect grams_in_words(-1) == "one gram"
}

test "a field has a price as it's printed, less the ₹" (paise: i32) {
  amount = Rupees.units(Int(paise) * each(1, 100))
  expect for_field(amount) == price(amount).replace("₹", "")
}

// Reads words as a customer would. It has its own spelling of each, apart from the code's.
fn value_of(words: Str) -> Int {
  ones = "zero one two three four five six seven eight nine".words().list()
  teens =
    "ten eleven twelve thirteen fourteen fifteen sixteen seventeen eighteen nineteen".words().list()
  twenty_up = "twenty thirty forty fifty sixty seventy eighty ninety".words().list()
  var total = 0, group = 0
  for word in words.replace("-", " ").words() {
    if ones.find(word) is some(at) { group += at }
    if teens.find(word) is some(at) { group += 10 + at }
    if twenty_up.find(word) is some(at) { group += 20 + 10 * at }
    (total, group) = match word {
      "hundred" => (total + group * 100, 0)
      "thousand" => (total + group * 1000, 0)
      "lakh" => (total + group * 100_000, 0)
      "crore" => ((total + group) * 10_000_000, 0)
      else => (total, group)
    }
  }

  total + group
}

test "a balance in words is the same as in figures" (large: u32) {
  for number in 0..=100 {
    expect value_of(rupees_in_words(Rupees.units(number * 100))) == number
  }

  expect value_of(rupees_in_words(Rupees.units(Int(large) * 100))) == large
  expect value_of(grams_in_words(Grams.units(Int(large) * 1000))) == large
}
