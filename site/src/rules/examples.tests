// Short ways to write a bill's lines in tests.
import time
import ./item { Conversion, Item, Method, Party, Payment }
import ./piece { Charge, OldGold, Ornament, Piece }
import ./units { Allowance, Amount, Price, Purity, Rate, Weight }

pub const day = time.Date.of(2027, 1, 8) else panic("that is a date")

pub fn sold(
  gross: Weight,
  purity: Purity = 100,
  making: Price = 0,
  wastage: Allowance = 0,
) -> Item {
  piece = Piece { name: "Chain", gross, stones: [], purity }
  :ornament(Ornament { piece, making: Charge { price: making, basis: :by_weight }, wastage })
}

pub fn handed_in(gross: Weight, purity: Purity = 100, loss: Allowance = 0) -> Item {
  :old_gold(OldGold { piece: Piece { name: "Bar", gross, stones: [], purity }, loss })
}

pub fn converted(fine: Weight, rate: Rate = 100_000, payer: Party = :customer) -> Item {
  :conversion(Conversion { fine, rate, payer })
}

pub fn paid(amount: Amount, method: Method = :cash) -> Item {
  :payment(Payment { amount, method, note: "" })
}
