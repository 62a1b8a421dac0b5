// What a section's pieces weigh in all.
import ./bill { Bill }
import ./item { Item }
import ./piece { weight_of }
import ./section { Section, section_of }
import ./units { Grams }

// `allowance` is the wastage on ornaments, or the melting loss on old gold.
pub data Weighing { gross: Grams, stones: Grams, net: Grams, allowance: Grams }

fn gross(item: Item) -> Grams { item.piece()?.gross else 0 }
fn stones(item: Item) -> Grams { item.piece().map(piece => weight_of(piece.stones)) else 0 }
fn net(item: Item) -> Grams { item.piece().map(piece => piece.net()) else 0 }

fn allowance(item: Item) -> Grams {
  match item {
    :ornament(ornament) => ornament.wastage_weight()
    :old_gold(old_gold) => old_gold.loss_weight()
    else => 0
  }
}

pub fn Weighing.new(bill: Bill, section: Section) -> Weighing {
  claim result.gross == result.stones + result.net

  items = bill.items.values().filter(item => section_of(item) == section)
  Weighing {
    gross: items.sum(gross),
    stones: items.sum(stones),
    net: items.sum(net),
    allowance: items.sum(allowance),
  }
}
