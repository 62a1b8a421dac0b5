// Proves that a figure which is put in a field is read back as it was.
part of typed

pub proof fn a_weight_reads_back(shown: Weight, field: Field) {
  claim weight("{shown}", field) == shown
}

pub proof fn an_allowance_reads_back(shown: Allowance, field: Field) {
  claim allowance(figures.allowance_for_field(shown), field) == shown

  spec text = figures.allowance(shown)
  spec whole = decimal(shown.units / 100)
  spec decimals = zero_padded(shown.units % 100, 2)
  number_reads_back(shown.units % 100, 2)
  prove text.bytes == if shown.units % 100 == 0 { whole } else { whole + ['.'] + decimals }
  has_no_percent_sign(text)
  cut_join(whole, '.', decimals)
  if shown.units % 100 == 0 { a_whole_percent_is_plain(text, shown.units / 100) }
  prove plain<Percent>(text) == shown
}

proof fn a_whole_percent_is_plain(text: Str, whole: Int) {
  require 0 <= whole <= 25 and text.bytes == decimal(whole)
  claim plain<Percent>(text) is some(percent) and percent.units == whole * 100

  decimal_back(whole)
  prove text.trim() == text
  prove every byte in text.bytes { byte is '0'..='9' }
  prove whole < 10 or text.bytes == [48 + whole / 10, 48 + whole % 10]
  prove whole >= 10 or text.bytes == [48 + whole]
}

proof fn has_no_percent_sign(text: Str) {
  require every byte in text.bytes { byte is '0'..='9' | '.' }
  claim text.trim().trim_suffix("%").trim() == text and text.is_blank() == text.is_empty()
}

pub proof fn a_rate_reads_back(shown: Rate, field: Field) {
  claim rate(figures.for_field(shown), field) == shown

  money_reads_back(figures.for_field(shown), shown)
}

pub proof fn an_amount_reads_back(shown: Amount, field: Field) {
  claim amount(figures.for_field(shown), field) == shown

  money_reads_back(figures.for_field(shown), shown)
}

proof fn money_reads_back(text: Str, shown: Amount) {
  require text == figures.for_field(shown)
  claim money(text) == shown

  spec whole = figures.in_lakhs(shown.units / 100)
  spec paise = zero_padded(shown.units % 100, 2)
  number_reads_back(shown.units % 100, 2)
  has_only_digits_and_commas(whole, shown.units / 100)
  prove text.bytes == if shown.units % 100 == 0 { whole.bytes } else { whole.bytes + ['.'] + paise }
  needs_no_tidying(text)
  cut_join(whole, '.', paise)
  commas_are_dropped(whole)
  is_plain("{whole.replace(",", "")}.{(shown.units % 100).zero_pad(2)}", shown)
}

proof fn has_only_digits_and_commas(text: [u8], number: Int) {
  require number >= 0 and figures.without_commas(text) == decimal(number)
  claim text.size > 0 and every byte in text { byte is '0'..='9' | ',' }
}

proof fn needs_no_tidying(text: Str) {
  require every byte in text.bytes { byte is '0'..='9' | '.' | ',' }
  claim without_rupee_sign(text) == text
}

proof fn commas_are_dropped(text: [u8]) {
  claim text.replace(",", "") == figures.without_commas(text)
}

proof fn is_plain(text: Str, number: Amount) {
  require text == fixed_point_text(number.units, 2)
  claim plain<Rupees>(text) == number
}
