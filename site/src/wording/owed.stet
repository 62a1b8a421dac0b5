// One of a bill's two balances as it's announced: who owes it, and then how much, with no sign.
import ../rules/units { Grams, Rupees }
import ./figures

pub type Owed = gold(Grams) | rupees(Rupees)

pub fn Owed.who(self) -> Str {
  (is_positive, is_negative) = match self {
    :gold(weight) => (weight > 0, weight < 0)
    :rupees(amount) => (amount > 0, amount < 0)
  }

  if is_positive { "Customer owes" } else if is_negative { "Shop owes" } else { "Settled" }
}

pub fn Owed.caption(self) -> Text {
  match self {
    :gold(_) => "Fine gold · {@who()}"
    :rupees(_) => "Rupees · {@who()}"
  }
}

pub fn Owed.in_figures(self) -> Text {
  match self {
    :gold(weight) => figures.grams(weight.abs())
    :rupees(amount) => figures.rupees(amount.abs())
  }
}

pub fn Owed.in_words(self) -> Text {
  match self {
    :gold(weight) => figures.grams_in_words(weight)
    :rupees(amount) => figures.rupees_in_words(amount)
  }
}

test "one milligram or one paisa decides who owes" {
  (units, who) = each((1, "Customer owes"), (0, "Settled"), (-1, "Shop owes"))
  expect Owed.gold(Grams.units(units)).who() == who
  expect Owed.rupees(Rupees.units(units)).who() == who
}
