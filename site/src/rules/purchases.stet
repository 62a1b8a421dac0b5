// The ornaments that a customer has bought, any of which may come back as old gold.
import ./account { Account }
import ./bill { Bill }
import ./piece { Piece }

// An ornament's piece, without its wastage or making. `bill` and `line` tell like pieces apart.
pub data Purchase { bill: Int, line: Text, piece: Piece }

spec fn Purchase.is_on(self, bill: Bill) -> Bool {
  @bill == bill.number and bill.items.get(@line) is some(:ornament(sold)) and sold.piece == @piece
}

spec fn has_every_ornament(purchases: [Purchase], bill: Bill) -> Bool {
  every line, item in bill.items {
    if item is :ornament(sold) {
      purchases.has(Purchase { bill: bill.number, line, piece: sold.piece })
    }
  }
}

fn purchases_on(bill: Bill) -> List<Purchase> {
  claim every purchase in result { purchase.is_on(bill) }
  claim has_every_ornament(result, bill)

  var found = List<Purchase>()
  for line, item in bill.items {
    if item is :ornament(ornament) {
      found.push(Purchase { bill: bill.number, line, piece: ornament.piece })
    }
  }

  found
}

// The newest bill comes first, and each bill's ornaments are in their order on it.
pub fn purchases_of(account: Account) -> List<Purchase> {
  // Nothing is offered but an ornament on one of this customer's bills, and none is left out.
  claim every purchase in result {
    any bill in account.bills { purchase.is_on(bill) }
  }

  claim every bill in account.bills { has_every_ornament(result, bill) }

  var found = List<Purchase>()
  for bill in reverse account.bills { found.append(purchases_on(bill)) }
  found
}
