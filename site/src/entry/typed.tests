test "a purity can be karats, parts in a thousand or a percentage" {
  expect purity(each("22K", " 22 k ", "916", "91.6", "91.60%")) == 91.6
  expect purity("999.9") == 99.99
  expect purity("100") == 100
  expect purity("22%") == 22
}

test "karats mean their hallmark's purity" {
  marks = [(24, 999), (23, 958), (22, 916), (21, 875), (20, 833), (18, 750), (14, 585), (9, 375)]
  karats = each(0..=30)
  if marks.first_where(mark => mark.0 == karats) is some((_, parts_in_a_thousand)) {
    expect purity("{karats}K").units == parts_in_a_thousand * 10
  } else {
    expect purity("{karats}K") fails Problem { .. }
  }
}

test "a bare number is refused wherever it could be karats, and is parts in a thousand above 100" {
  expect purity(each("1", "9", "14", "23.99", "24")) fails Problem { .. }
  expect purity("24.01") == 24.01
  expect purity("101") == 10.1
  expect purity("1000") == 100
}

test "a purity that's unclear or impossible is refused" {
  expect purity("22") fails Problem { message: "Karats or percent? Write 22K or 22%.", .. }
  expect purity(
    each("", "0", "0%", "0.92", "25K", "101%", "1001", "916.25", "-91.6")
  ) fails Problem { .. }
}

test "a wastage or a loss is from 0 to 25, with up to two decimals and an optional % sign" {
  expect allowance(each("4", "4%", " 4 % ", "4.0", "4.00%"), :wastage) == 4
  expect allowance(each("", " ", "0", "0%"), :wastage) == 0
  expect allowance("0.01", :wastage) == 0.01 and allowance("25", :wastage) == 25
  expect allowance(
    each("25.01", "-1", "−1", "+4", "4.125", "4.000", "%", ".", "4%%", "%4", "1,5", "1e1", "4 g"),
    :wastage,
  ) fails Problem { field: some(:wastage), .. }
}

test "a weight is never rounded or guessed" {
  expect weight(" 12.5 ", :gross) == 12.5
  expect weight(
    each("", "0", "1.2345", "12,500", "-1", "1e3", "100000.001"),
    :gross,
  ) fails Problem { .. }
  expect carats("1.255", :stone_weight(0)) fails Problem { .. }
}

test "rupees may have commas, but only where they belong" {
  expect amount(each("142500", "1,42,500", "142,500.00", "₹ 1,42,500", " 142500 ₹ "), :amount)
    == 142_500
  expect amount(each("", "0", "12,50", "1,4,2500", "1.2,5", "1.005", "-5"), :amount) fails Problem {
    ..,
  }

  expect price(" ", :making) == 0
}

test "paise may be left out or cut short, but there has to be a digit" {
  expect amount(each("5", "5.", "5.0", "5.00"), :amount) == 5
  expect amount(each(".5", "0.50"), :amount) == 0.5
  expect price(each("₹", ".", ",", "5.0.0", "5 .50"), :making) fails Problem { .. }
}

test "each field takes its limit, and nothing beyond" {
  expect weight("100000", :gross) == 100_000
  expect carats("100000", :stone_weight(0)) == 100_000
  expect price("1,00,00,000", :making) == 10_000_000
  expect rate("1,00,00,000", :rate) == 10_000_000
  expect amount("10,00,00,00,000", :amount) == 10_000_000_000

  expect carats(each("0", "100000.01"), :stone_weight(0)) fails Problem { .. }
  expect price("1,00,00,000.01", :making) fails Problem { .. }
  expect rate(each("", "0", "1,00,00,000.01"), :rate) fails Problem { .. }
  expect amount("10,00,00,00,000.01", :amount) fails Problem { .. }
}

test "any amount reads back as it's shown" (shown: Amount) {
  expect amount(figures.rupees(shown), :amount) == shown
  expect amount(figures.price(shown), :amount) == shown
}

test "two amounts that are pasted side by side aren't run together" {
  expect amount("₹500₹500", :amount) fails Problem { .. }
}

test "no field reads past anything that comes between two digits" (drawn: Char) {
  stray = each(drawn, '₹', ' ', '%', 'k', 'e', '_', '-', '/')
  if stray is '0'..='9' | '.' { return }

  text = "5{stray}0"
  expect amount(text, :amount) fails Problem { .. }
  expect price(text, :making) fails Problem { .. }
  expect rate(text, :rate) fails Problem { .. }
  expect weight(text, :gross) fails Problem { .. }
  expect carats(text, :stone_weight(0)) fails Problem { .. }
  expect purity(text) fails Problem { .. }
  expect allowance("1{stray}0", :wastage) fails Problem { .. }
}

type Reader = purity | weight | carats | price | rate | amount | allowance

fn complaint(reader: Reader, text: Str) -> Text? {
  {
    match reader {
      :purity => _ = purity(text)
      :weight => _ = weight(text, :gross)
      :carats => _ = carats(text, :stone_weight(0))
      :price => _ = price(text, :making)
      :rate => _ = rate(text, :rate)
      :amount => _ = amount(text, :amount)
      :allowance => _ = allowance(text, :wastage)
    }
  } catch problem {
    return problem.message
  }

  none
}

test "every figure that a complaint gives is one that its field takes" {
  reader = each(Reader.all)
  var refused = List<Text>()
  for whole in List.filled_by(27, n => n) + [101, 1001, 100_001, 10_000_000_001] {
    for ending in ["", ".", ".0", ".5", ".25", ".125", ".1255", "K", ".0K", ".5K", "%", "x"] {
      for text in ["{whole}{ending}", " 0{whole}{ending} "] {
        advice = complaint(reader, text) else continue
        for word in advice.split(' ') {
          figure = word.trim_suffix(".").trim_suffix(",")
          is_figure = figure.bytes.any(byte => byte.is_digit())
          if is_figure and complaint(reader, figure) is not none { refused.push(figure) }
        }
      }
    }
  }

  expect refused == []
}
