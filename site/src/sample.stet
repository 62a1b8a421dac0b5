// The bill that a first visit opens on. It has every kind of line.
import time
import ./rules/account { Account }
import ./rules/bill { Balance, Bill }
import ./rules/item { Conversion, Item, Payment }
import ./rules/names { name_key }
import ./rules/piece { Charge, OldGold, Ornament, Piece, Stone, StoneWeight }
import ./rules/units { Price }

pub const sample_key = "sample"
pub const sample_customer = "Mehta Jewellers, Dadar"

// Every bill in the sample's account is a sample, until its customer is given another name.
pub fn is_sample(key: Str, account: Account) -> Bool {
  claim if key == sample_key and account.customer == sample_customer { result }

  // An account that the clerk opened is real, whatever it's called.
  claim if key != sample_key { not result }

  key == sample_key and name_key(account.customer) == name_key(sample_customer)
}

fn stone(name: Str, weight: StoneWeight, price: Price) -> Stone {
  Stone { name, weight, charge: Charge { price, basis: :by_weight } }
}

fn items() -> List<Item> {
  gems: List<Stone> = [stone("Rubies", :carats(12.5), 1800), stone("Pearls", :grams(3.2), 950)]
  diamonds = stone("Diamonds", :carats(0.85), 62_000)
  lac = stone("Lac", :grams(1.85), 0)
  [
    :ornament(Ornament {
      piece: Piece { name: "Temple necklace", gross: 86.42, stones: gems, purity: 91.6 },
      making: Charge { price: 650, basis: :by_weight },
    }),
    :ornament(Ornament {
      piece: Piece { name: "Diamond ring", gross: 6.13, stones: [diamonds], purity: 75 },
      making: Charge { price: 4500, basis: :lump_sum },
    }),
    :old_gold(OldGold {
      piece: Piece { name: "Old bangles", gross: 42.3, stones: [lac], purity: 88.5 },
    }),
    :conversion(Conversion { fine: 20, rate: 141_800, payer: :customer }),
    :conversion(Conversion { fine: 10, rate: 142_250, payer: :customer }),
    :payment(Payment { amount: 400_000, method: :transfer, note: "RTGS 4471" }),
  ]
}

pub fn sample_account(date: time.Date) -> Account {
  var bill = Bill(1, date, opening: Balance { gold: 12.5, rupees: 8000 })
  for index, item in items() {
    bill.put("sample-{index}", item) catch _ { panic("the sample converts only what's owed") }
  }

  Account(sample_customer, bill)
}

test "capitals and spaces don't make another name" (date: time.Date) {
  first = Bill(1, date)
  expect is_sample(sample_key, Account("MEHTA  jewellers,Dadar", first))
  expect not is_sample(sample_key, Account("Mehta Jewellers", first))
}
