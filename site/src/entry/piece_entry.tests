import ../rules/units { Allowance, Purity, Weight }

test "stones that weigh as much as the whole piece are refused" {
  entry = PieceEntry { gross: "2", purity: "18K", stones: [StoneEntry { id: 0, weight: "10" }] }
  expect entry.ornament() fails Problem {
    message: "The stones alone weigh 2.000 g, which leaves no gold.",
    ..,
  }

  expect PieceEntry { ..entry, gross: "2.001" }.ornament().piece.net() == 0.001
}

test "a stone that has no weight is refused, since it would be weighed as gold" {
  stone = StoneEntry { id: 7, name: "Ruby", price: "900" }
  entry = PieceEntry { gross: "2", purity: "18K", stones: [stone] }
  expect entry.ornament() fails Problem { field: some(:stone_weight(7)), .. }
}

test "an ornament that's opened and saved again is the same" (
  metal: Weight,
  purity: Purity,
  gems: List<Stone>,
  making: Charge,
  wastage: Allowance,
) {
  stones = gems.map(gem => Stone { ..gem, name: "Ruby" })
  gross = Weight.of(metal + weight_of(stones)) else return
  ornament = Ornament { piece: Piece { name: "Ring", gross, stones, purity }, making, wastage }
  expect PieceEntry.from_ornament(ornament).ornament() == ornament
}

test "old gold that's opened and saved again is the same" (
  gross: Weight,
  purity: Purity,
  loss: Allowance,
) {
  old_gold = OldGold { piece: Piece { name: "Bar", gross, stones: [], purity }, loss }
  expect PieceEntry.from_old_gold(old_gold).old_gold() == old_gold
}
