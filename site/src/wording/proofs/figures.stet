// Lemmas about a number's digits, for the claims on how it's grouped.
part of figures

proof fn digits_have_no_comma(number: Int) {
  claim if number >= 0 { without_commas(decimal(number)) == decimal(number) }
}

proof fn last_two_digits(number: Int) {
  require number >= 100

  spec group = zero_padded(number % 100, 2)
  claim decimal(number) == decimal(number / 100) + group and without_commas(group) == group
}

proof fn last_three_digits(number: Int) {
  require number >= 1000

  spec group = zero_padded(number % 1000, 3)
  claim decimal(number) == decimal(number / 1000) + group and without_commas(group) == group

  last_two_digits(number)
  three_digits(number % 1000)
  prove number % 1000 / 100 == number / 100 % 10 and number % 1000 % 100 == number % 100
}

proof fn three_digits(number: Int) {
  require 0 <= number < 1000
  claim zero_padded(number, 3) == decimal(number / 100) + zero_padded(number % 100, 2)
}
