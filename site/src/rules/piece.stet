// A piece of jewelry or bullion on the scale, and how it comes apart into gold and stones.
import format
import json { Json }
import ./units { Allowance, CaratWeight, Grams, Price, Purity, Rupees, Weight, nearest }

pub type Basis = by_weight | lump_sum

// A price for each gram or carat, or for the whole thing.
pub data Charge { price: Price, basis: Basis }

pub type StoneWeight = carats(CaratWeight) | grams(Weight)

// Anything in a piece that isn't its metal: gems and beads, but also lac, thread and dirt.
pub data Stone { name: Text, weight: StoneWeight, charge: Charge }

// A carat is exactly 200 mg, so nothing is rounded.
pub fn Stone.grams(self) -> Grams {
  claim match @weight {
    :carats(carats) => result.units * 100 == carats.units * 200
    :grams(grams) => result == grams
  }

  match @weight {
    :carats(carats) => Grams.units(carats.units * 2)
    :grams(grams) => grams
  }
}

// A stone is priced by its own charge, in the unit that it was weighed in.
pub fn Stone.value(self) -> Rupees {
  claim match (@charge.basis, @weight) {
    (:lump_sum, _) => result == @charge.price
    (_, :carats(carats)) => -50 < result.units * 100 - carats.units * @charge.price.units <= 50
    (_, :grams(grams)) => -500 < result.units * 1000 - grams.units * @charge.price.units <= 500
  }

  if @charge.basis is :lump_sum { return @charge.price }
  match @weight {
    :carats(carats) => Rupees.units(nearest(carats.units * @charge.price.units, 100))
    :grams(grams) => Rupees.units(nearest(grams.units * @charge.price.units, 1000))
  }
}

pub fn weight_of(stones: [Stone]) -> Grams { stones.sum(stone => stone.grams()) }

pub data Piece { name: Text, gross: Weight, stones: List<Stone>, purity: Purity }
  where weight_of(stones) < gross

// The weight of the metal alone.
pub fn Piece.net(self) -> Grams {
  claim result + @stones.sum(stone => stone.grams()) == @gross
  claim 0 < result <= @gross

  @gross - weight_of(@stones)
}

// The pure gold in the piece, to the nearest milligram.
pub fn Piece.pure_content(self) -> Grams {
  claim -5000 < result.units * 10_000 - @net().units * @purity.units <= 5000

  // However it's rounded, not one milligram of stone is counted as gold.
  claim 0 <= result and result + @stones.sum(stone => stone.grams()) <= @gross

  Grams.units(nearest(@net().units * @purity.units, 10_000))
}

pub fn Piece.stone_value(self) -> Rupees { @stones.sum(stone => stone.value()) }

// A piece that the shop sells. Its workmanship is paid for in rupees as `making`, in gold as
// `wastage`, or in both.
pub data Ornament { piece: Piece, making: Charge, wastage: Allowance = 0 }

// Wastage is on the metal alone, and is rounded by itself.
pub fn Ornament.wastage_weight(self) -> Grams {
  claim -5000 < result.units * 10_000 - @piece.net().units * @wastage.units <= 5000

  Grams.units(nearest(@piece.net().units * @wastage.units, 10_000))
}

// The fine gold that the customer owes for it.
pub fn Ornament.fine(self) -> Grams {
  // Nobody is charged gold beyond the pure content unless a wastage was agreed.
  claim if @wastage == 0 { result == @piece.pure_content() }

  @piece.pure_content() + @wastage_weight()
}

// Making that's charged by the gram is on the metal alone.
pub fn Ornament.making_charge(self) -> Rupees {
  claim match @making.basis {
    :lump_sum => result == @making.price
    :by_weight => -500 < result.units * 1000 - @piece.net().units * @making.price.units <= 500
  }

  match @making.basis {
    :lump_sum => @making.price
    :by_weight => Rupees.units(nearest(@piece.net().units * @making.price.units, 1000))
  }
}

// Setting one more stone makes an ornament heavier, but adds nothing to its gold, its wastage or
// its making charge. All that it adds is the stone's own price.
pub proof fn a_stone_is_never_gold(plain: Ornament, set: Ornament, stone: Stone) {
  require set.piece.stones == plain.piece.stones + [stone]
  require set.piece.gross == plain.piece.gross + stone.grams()
  require set.piece.purity == plain.piece.purity and set.making == plain.making
  require set.wastage == plain.wastage
  claim set.piece.pure_content() == plain.piece.pure_content()
  claim set.wastage_weight() == plain.wastage_weight() and set.fine() == plain.fine()
  claim set.making_charge() == plain.making_charge()
  claim set.piece.stone_value() == plain.piece.stone_value() + stone.value()
}

// A piece that's handed in, and the share of its gold that's taken to be lost in melting it.
pub data OldGold { piece: Piece, loss: Allowance = 0 }

// The loss is on the pure content as it's printed, and is rounded by itself.
pub fn OldGold.loss_weight(self) -> Grams {
  claim -5000 < result.units * 10_000 - @piece.pure_content().units * @loss.units <= 5000

  Grams.units(nearest(@piece.pure_content().units * @loss.units, 10_000))
}

// The fine gold that the customer is credited with.
pub fn OldGold.fine(self) -> Grams {
  // Handing in gold never adds to a debt, nor earns more than is in the piece.
  claim 0 <= result <= @piece.pure_content()
  claim if @loss == 0 { result == @piece.pure_content() }

  @piece.pure_content() - @loss_weight()
}

// One more stone in old gold changes neither its melting loss nor the gold that's credited.
pub proof fn a_stone_bears_no_loss(plain: OldGold, set: OldGold, stone: Stone) {
  require set.piece.stones == plain.piece.stones + [stone]
  require set.piece.gross == plain.piece.gross + stone.grams()
  require set.piece.purity == plain.piece.purity and set.loss == plain.loss
  claim set.loss_weight() == plain.loss_weight() and set.fine() == plain.fine()
}

// Old gold was saved as just its piece before it had a loss, so the loss goes among those fields.
pub data SavedOldGold { piece: format.Flat<Piece>, loss: Allowance = 0 }
pub SavedOldGold is Json

pub OldGold is StandIn {
  As = SavedOldGold

  fn stand_in(self) -> SavedOldGold {
    claim result.piece.value == @piece and result.loss == @loss

    SavedOldGold { piece: format.Flat(@piece), loss: @loss }
  }

  fn from_stand_in(take value: SavedOldGold) -> OldGold? {
    spec saved = old value
    claim result is some(kept) and kept.piece == saved.piece.value and kept.loss == saved.loss

    OldGold { piece: value.piece.value, loss: value.loss }
  }
}
