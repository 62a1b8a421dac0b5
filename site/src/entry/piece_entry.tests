import ../rules/units { Allowance, Purity, Weight }

test "stones that weigh as much as the whole piece are refused" {
  entry = PieceEntry { gross: "2", purity: "18K", stones: [StoneEntry { id: 0, weight: "10" }] }
  expect entry.ornament() fails Problem {
    message: "The stones alone weigh 2.000 g, which leaves no gold.",
    ..,
  }

  expect PieceEntry { ..entry, gross: "2.001" }.ornament().piece.net() == 0.001
}

test "a stone that has no weight is refused, since it would be weighed as gold" {
  stone = StoneEntry { id: 7, name: "Ruby", price: "900" }
  entry = PieceEntry { gross: "2", purity: "18K", stones: [stone] }
  expect entry.ornament() fails Problem { field: some(:stone_weight(7)), .. }
}

test "an ornament that's opened and saved again is the same" (
  metal: Weight,
  purity: Purity,
  gems: List<Stone>,
  making: Charge,
  wastage: Allowance,
  usual: UsualTerms,
) {
  stones = gems.map(gem => Stone { ..gem, name: "Ruby" })
  gross = Weight.of(metal + weight_of(stones)) else return
  ornament = Ornament { piece: Piece { name: "Ring", gross, stones, purity }, making, wastage }
  expect PieceEntry.opened(:ornament(ornament), usual).ornament() == ornament
}

test "old gold that's opened and saved again is the same" (
  gross: Weight,
  purity: Purity,
  loss: Allowance,
  usual: UsualTerms,
) {
  old_gold = OldGold { piece: Piece { name: "Bar", gross, stones: [], purity }, loss }
  expect PieceEntry.opened(:old_gold(old_gold), usual).old_gold() == old_gold
}

test "a new ornament is on the usual terms, and new old gold has no loss" (usual: UsualTerms) {
  entry = PieceEntry { ..PieceEntry.opened(none, usual), gross: "10", purity: "22K" }
  expect entry.ornament().wastage == usual.wastage
  expect entry.ornament().making == Charge { price: usual.making, basis: :by_weight }
  expect entry.old_gold().loss == 0
}

test "a piece that's taken back has its own gold, and earns just the prices that the clerk typed" (
  metal: Weight,
  purity: Purity,
  gems: List<Stone>,
  by_hand: List<Stone>,
  loss: Allowance,
  before: PieceEntry,
) {
  stones = gems.map(gem => Stone { ..gem, name: "Ruby" })
  lac = by_hand.map(stone => Stone { ..stone, name: "Lac" })
  gross = Weight.of(metal + weight_of(stones) + weight_of(lac)) else return
  piece = Piece { name: "Ring", gross, stones, purity }
  rows = before.stones.map(row => StoneEntry { ..row, came_with_piece: true })
    + lac.map(stone => stone_entry(0, stone))
  given = PieceEntry { ..before, stones: rows, loss: "{loss}" }.taking_back(piece).old_gold()
  expect given.piece.name == "Ring" and given.piece.gross == gross and given.piece.purity == purity
  expect given.piece.stones.map(stone => stone.weight) == (stones + lac).map(stone => stone.weight)
  expect given.piece.stones[stones.size..] == lac and given.piece.net() == metal
  expect given.loss == loss and Item.old_gold(given).rupees() == -lac.sum(stone => stone.value())
}
