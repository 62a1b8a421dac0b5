// A bill's lines as they're printed, with the working that lets a customer check each figure.
import fields
import ../rules/bill { Bill }
import ../rules/item { Conversion, Item, Payment }
import ../rules/piece { OldGold, Ornament, Piece, Stone, weight_of }
import ../rules/section { Section, section_of }
import ./figures

pub data Line {
  id: Text,
  section: Section,
  title: Text = "",
  // How a piece's fine gold was reached, where that isn't just its pure content.
  gold_workings: List<Text> = [],
  workings: List<Text> = [],
  gross: Text = "",
  stones: Text = "",
  net: Text = "",
  purity: Text = "",
  gold: Text,
  rupees: Text,
}

pub Line is fields.Fields

pub fn lines_of(bill: Bill) -> List<Line> {
  bill.items.map((id, item) => line_for(id, item)).sorted_by(line => Int(line.section))
}

fn line_for(id: Str, item: Item) -> Line {
  var line = Line {
    id,
    section: section_of(item),
    gold: if item is :payment(_) { "" } else { figures.grams(item.gold()) },
    rupees: if item.rupees() == 0 { "" } else { figures.rupees(item.rupees()) },
  }

  match item {
    :ornament(ornament) => {
      line.describe_piece(ornament.piece)
      if ornament.wastage > 0 {
        line.gold_workings = [content_working(ornament.piece), wastage_working(ornament)]
      }

      if ornament.making.price > 0 { line.workings.push(making_working(ornament)) }
    }
    :old_gold(old_gold) => {
      line.describe_piece(old_gold.piece)
      if old_gold.loss > 0 {
        line.gold_workings = [content_working(old_gold.piece), loss_working(old_gold)]
      }
    }
    :conversion(conversion) => line.describe_conversion(conversion)
    :payment(payment) => line.describe_payment(payment)
  }

  line
}

fn Line.describe_piece(edit self, piece: Piece) {
  @title = piece.name
  @workings = piece.stones.map(stone_working)
  @gross = "{piece.gross}"
  @stones = if piece.stones.is_empty() { "–" } else { "{weight_of(piece.stones)}" }
  @net = "{piece.net()}"
  @purity = "{piece.purity}%"
}

fn Line.describe_conversion(edit self, conversion: Conversion) {
  (fine, rate) = (figures.grams(conversion.fine), figures.price(conversion.rate))
  @title = "{fine} at {rate} per 10 g{figures.for_fineness(conversion.fineness)}"
  if conversion.fineness is not :pure {
    value = figures.rupees(conversion.value())
    @workings.push("{fine} ÷ 0.{conversion.fineness.parts} × {rate} ÷ 10 = {value}")
  }

  if conversion.payer is :shop {
    @workings.push("The shop pays for gold in the customer's credit")
  }
}

fn Line.describe_payment(edit self, payment: Payment) {
  @title = payment.method.label
  if not payment.note.is_empty() { @workings.push(payment.note) }
}

fn content_working(piece: Piece) -> Text {
  content = figures.grams(piece.pure_content())
  "Pure content {figures.grams(piece.net())} × {piece.purity}% = {content}"
}

fn wastage_working(ornament: Ornament) -> Text {
  (net, wastage) = (figures.grams(ornament.piece.net()), figures.grams(ornament.wastage_weight()))
  "Wastage {net} × {figures.allowance(ornament.wastage)}% = {wastage}"
}

fn loss_working(old_gold: OldGold) -> Text {
  content = figures.grams(old_gold.piece.pure_content())
  loss = figures.grams(old_gold.loss_weight())
  "Melting loss {content} × {figures.allowance(old_gold.loss)}% = {loss}"
}

fn stone_working(stone: Stone) -> Text {
  weight = match stone.weight {
    :carats(carats) => "{carats} ct"
    :grams(grams) => figures.grams(grams)
  }

  value = figures.rupees(stone.value())
  if stone.charge.price == 0 { return "{stone.name} {weight}, not priced" }
  match stone.charge.basis {
    :by_weight => "{stone.name} {weight} × {figures.price(stone.charge.price)} = {value}"
    :lump_sum => "{stone.name} {weight}, {value} the lot"
  }
}

fn making_working(ornament: Ornament) -> Text {
  charge = figures.rupees(ornament.making_charge())
  net = figures.grams(ornament.piece.net())
  match ornament.making.basis {
    :by_weight => "Making {net} × {figures.price(ornament.making.price)} = {charge}"
    :lump_sum => "Making {charge}"
  }
}
