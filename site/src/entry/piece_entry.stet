// What has been typed about an ornament or some old gold, and the piece that it describes.
import ../rules/account { UsualTerms }
import ../rules/item { Item }
import ../rules/piece { Basis, Charge, OldGold, Ornament, Piece, Stone, weight_of }
import ../rules/units { Carats, Grams }
import ../wording/figures
import ./typed { Problem }

pub table Unit | symbol: Str {
  carats       | "ct"
  grams        | "g"
}

pub data StoneEntry {
  key id: Int,
  name: Text = "",
  weight: Text = "",
  unit: Unit = :carats,
  price: Text = "",
  basis: Basis = :by_weight,
  // A choice in Bought from us brought it, so the next choice takes it away.
  came_with_piece: Bool = false,
}

pub data PieceEntry {
  name: Text = "",
  gross: Text = "",
  purity: Text = "",
  stones: List<StoneEntry> = [],
  making: Text = "",
  making_basis: Basis = :by_weight,
  wastage: Text = "",
  loss: Text = "",
}

fn name_or(name: Str, fallback: Str) -> Text {
  if name.is_blank() { fallback } else { name.trim() }
}

spec fn StoneEntry.weighs(self, stone: Stone) -> Bool {
  match stone.weight {
    :carats(carats) => @unit is :carats and Carats.read(@weight.trim()) == carats
    :grams(grams) => @unit is :grams and Grams.read(@weight.trim()) == grams
  }
}

fn StoneEntry.stone(self) -> Stone {
  claim if succeeds { @weighs(result) }
  claim if succeeds and @price == "" { result.value() == 0 }

  Stone {
    name: name_or(@name, "Stones"),
    weight: match @unit {
      :carats => :carats(typed.carats(@weight, :stone_weight(@id)))
      :grams => :grams(typed.weight(@weight, :stone_weight(@id)))
    },
    charge: Charge { price: typed.price(@price, :stone_price(@id)), basis: @basis },
  }
}

fn PieceEntry.piece(self, unnamed: Str) -> Piece {
  // A stone that was left out, or read in the wrong unit, would be weighed as gold.
  claim if succeeds {
    result.stones.size == @stones.size
      and every i, entry in @stones { entry.weighs(result.stones[i]) }
  }

  // A stone that's given no price is worth nothing.
  claim if succeeds {
    every i, entry in @stones { entry.price != "" or result.stones[i].value() == 0 }
  }

  gross = typed.weight(@gross, :gross)
  purity = typed.purity(@purity)
  stones = @stones.map(entry => entry.stone())
  if weight_of(stones) >= gross {
    message = "The stones alone weigh {figures.grams(weight_of(stones))}, which leaves no gold."
    fail Problem { field: :gross, message }
  }

  Piece { name: name_or(@name, unnamed), gross, stones, purity }
}

pub fn PieceEntry.ornament(self) -> Ornament {
  Ornament {
    piece: @piece("Ornament"),
    wastage: typed.allowance(@wastage, :wastage),
    making: Charge { price: typed.price(@making, :making), basis: @making_basis },
  }
}

pub fn PieceEntry.old_gold(self) -> OldGold {
  OldGold { piece: @piece("Old gold"), loss: typed.allowance(@loss, :loss) }
}

fn stone_entry(id: Int, stone: Stone) -> StoneEntry {
  claim result.weighs(stone)

  (weight, unit) = match stone.weight {
    :carats(carats) => ("{carats}", Unit.carats)
    :grams(grams) => ("{grams}", Unit.grams)
  }

  price = figures.price_for_field(stone.charge.price)
  StoneEntry { id, name: stone.name, weight, unit, price, basis: stone.charge.basis }
}

fn PieceEntry.from_piece(piece: Piece) -> PieceEntry {
  PieceEntry {
    name: piece.name,
    gross: "{piece.gross}",
    purity: "{piece.purity}%",
    stones: List.filled_by(piece.stones.size, i => stone_entry(i, piece.stones[i])),
  }
}

fn PieceEntry.from_ornament(ornament: Ornament) -> PieceEntry {
  PieceEntry {
    ..PieceEntry.from_piece(ornament.piece),
    making: figures.price_for_field(ornament.making.price),
    making_basis: ornament.making.basis,
    wastage: figures.allowance_for_field(ornament.wastage),
  }
}

fn PieceEntry.from_old_gold(old_gold: OldGold) -> PieceEntry {
  PieceEntry {
    ..PieceEntry.from_piece(old_gold.piece),
    loss: figures.allowance_for_field(old_gold.loss),
  }
}

// What the form opens with. The `usual` terms are offered only for a new piece, and only an
// ornament's form has their fields.
pub fn PieceEntry.opened(saved: Item?, usual: UsualTerms) -> PieceEntry {
  claim if saved is some(:ornament(ornament)) { result == PieceEntry.from_ornament(ornament) }

  match saved {
    some(:ornament(ornament)) => PieceEntry.from_ornament(ornament)
    some(:old_gold(old_gold)) => PieceEntry.from_old_gold(old_gold)
    else => PieceEntry {
      wastage: figures.allowance_for_field(usual.wastage),
      making: figures.price_for_field(usual.making),
      making_basis: :by_weight,
    }
  }
}

spec fn PieceEntry.added_by_hand(self) -> [StoneEntry] {
  @stones.filter(stone => not stone.came_with_piece)
}

// What the form holds once one of the shop's own pieces is chosen as old gold. Its stones come with
// it, or they'd be credited as gold, but their prices don't.
pub fn PieceEntry.taking_back(self, piece: Piece) -> PieceEntry {
  spec brought = piece.stones.size
  claim result.name == piece.name and result.loss == @loss
  claim result.stones.size == brought + @added_by_hand().size
  claim every i, stone in piece.stones {
    result.stones[i].weighs(stone)
      and result.stones[i].price == ""
      and result.stones[i].came_with_piece
  }

  // No stone that was added by hand is lost or altered, and no two rows share an id.
  claim every i, stone in @added_by_hand() {
    result.stones[brought + i] == StoneEntry { ..stone, id: brought + i }
  }

  claim every i, stone in result.stones { stone.id == i }

  entry = PieceEntry.from_piece(piece)
  own = entry.stones.map(stone => StoneEntry { ..stone, price: "", came_with_piece: true })
  rows = own + @stones.filter(stone => not stone.came_with_piece)
  stones = List.filled_by(rows.size, id => StoneEntry { ..rows[id], id })
  PieceEntry { ..entry, stones, loss: @loss }
}

// Whatever the customer's usual terms are, and whatever else is typed, a saved piece keeps its
// wastage or its loss unless the clerk types over that too.
pub proof fn a_wastage_is_kept(saved: Ornament, usual: UsualTerms, edited: PieceEntry) {
  require edited.wastage == PieceEntry.opened(:ornament(saved), usual).wastage
  claim if edited.ornament() returns again { again.wastage == saved.wastage }

  typed.an_allowance_reads_back(saved.wastage, :wastage)
}

pub proof fn a_loss_is_kept(saved: OldGold, usual: UsualTerms, edited: PieceEntry) {
  require edited.loss == PieceEntry.opened(:old_gold(saved), usual).loss
  claim if edited.old_gold() returns again { again.loss == saved.loss }

  typed.an_allowance_reads_back(saved.loss, :loss)
}

// A piece that's taken back credits no rupees, whatever weight, purity or loss is then typed. Only
// a price that the clerk has typed on another stone can.
pub proof fn taking_back_credits_no_rupees(before: PieceEntry, piece: Piece, edited: PieceEntry) {
  require edited.stones == before.taking_back(piece).stones
  claim if edited.old_gold() returns given {
    every stone in given.piece.stones[..piece.stones.size] { stone.value() == 0 }
  }

  claim if (every stone in before.added_by_hand() { stone.price == "" })
      and edited.old_gold() returns given {
    Item.old_gold(given).rupees() == 0
  }
}

// Nor are any of its stones credited as gold, or any that were added by hand.
pub proof fn stones_come_back_as_stones(before: PieceEntry, piece: Piece, edited: PieceEntry) {
  require edited.stones == before.taking_back(piece).stones
  claim if edited.old_gold() returns given {
    others = given.piece.stones[piece.stones.size..]
    given.piece.net() == given.piece.gross - weight_of(piece.stones) - weight_of(others)
      and others.size == before.added_by_hand().size
      and every i, entry in before.added_by_hand() { entry.weighs(others[i]) }
  }
}
