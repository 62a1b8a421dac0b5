const rubies = Stone {
  name: "Rubies",
  weight: :carats(6.25),
  charge: Charge { price: 1800, basis: :by_weight },
}

const beads = Stone {
  name: "Beads",
  weight: :grams(2.125),
  charge: Charge { price: 45, basis: :by_weight },
}

const necklace = Piece { name: "Necklace", gross: 50, stones: [rubies, beads], purity: 91.6 }

test "stones come off the weight before the purity is applied" {
  expect rubies.grams() == 1.25
  expect necklace.net() == 46.625
  expect necklace.pure_content() == 42.709  // It's exactly 42.7085, and a half goes up.
}

test "less than half a milligram is dropped" {
  expect Piece { name: "Ring", gross: 3.331, stones: [], purity: 75 }.pure_content() == 2.498
}

test "stones are priced in their own unit, or as a lot" {
  expect rubies.value() == 11_250
  expect beads.value() == 95.63
  expect necklace.stone_value() == 11_345.63
  expect Stone { ..rubies, charge: Charge { price: 900, basis: :lump_sum } }.value() == 900
}

test "making is charged on the net weight, or as a lump sum" {
  by_weight = Ornament { piece: necklace, making: Charge { price: 400, basis: :by_weight } }
  lump_sum = Ornament { piece: necklace, making: Charge { price: 400, basis: :lump_sum } }
  expect by_weight.making_charge() == 18_650
  expect lump_sum.making_charge() == 400
}

fn with_wastage(piece: Piece, wastage: Allowance) -> Ornament {
  Ornament { piece, making: Charge { price: 0, basis: :by_weight }, wastage }
}

test "wastage is on the net weight, and is rounded apart from the pure content" {
  expect with_wastage(necklace, 4).wastage_weight() == 1.865

  // These are 9.2745 and 0.2025, so rounding their sum would give a milligram less.
  chain = with_wastage(Piece { name: "Chain", gross: 10.125, stones: [], purity: 91.6 }, 2)
  expect (chain.piece.pure_content(), chain.wastage_weight(), chain.fine()) == (9.275, 0.203, 9.478)
}

test "purity and wastage together may pass 100%" {
  coin = Piece { name: "Coin", gross: 10, stones: [], purity: 99.9 }
  expect with_wastage(coin, 1.5).fine() == 10.14 and with_wastage(coin, 25).fine() == 12.49
}

test "a melting loss is on the rounded pure content, and is rounded by itself" {
  expect OldGold { piece: necklace, loss: 2 }.loss_weight() == 0.854

  // The pure content is 9.2745 before it's rounded, and 2% of that would round down.
  chain = OldGold { piece: Piece { name: "", gross: 10.125, stones: [], purity: 91.6 }, loss: 2 }
  expect (chain.loss_weight(), chain.fine()) == (0.186, 9.089)
}
