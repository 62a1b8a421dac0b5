// The gold that was owed, drawn as one bar that's cut into the portions that it was settled in.
import ../rules/bill { Bill }
import ../rules/units { Grams }
import ../wording/figures

type Fate = metal | converted | outstanding
data Portion { fate: Fate, label: Text, weight: Grams }

fn portions_of(bill: Bill) -> List<Portion> {
  gold = bill.settlement(bill.debtor())
  var portions: List<Portion> = [
    Portion { fate: :metal, label: "Settled in metal", weight: gold.in_metal },
  ]
  for _, item in bill.items {
    :conversion(conversion) = item else continue
    label =
      "Converted at {figures.price(conversion.rate)}{figures.for_fineness(conversion.fineness)}"
    portions.push(Portion { fate: :converted, label, weight: conversion.fine })
  }

  portions.push(Portion { fate: :outstanding, label: "Outstanding", weight: gold.outstanding })
  portions
}

// The same figures are always in words nearby, so a screen reader skips the bar.
pub view GoldBar(bill: Bill) {
  live owed = bill.settlement(bill.debtor()).owed

  <div class="gold-bar" aria-hidden="true">
    for i, portion in portions_of(bill) key i {
      if portion.weight == 0 { continue }
      percent = 100.0 * F64(portion.weight) / F64(@owed)
      <span data-fate={portion.fate} style.width="{percent.round_to(1)}%">
        if portion.fate is :converted and percent >= 6.0 { "₹" }
      </span>
    }
  </div>
}

pub view GoldLegend(bill: Bill) {
  <dl class="figures">
    for i, portion in portions_of(bill) key i {
      <div>
        <dt><span class="swatch" data-fate={portion.fate}></span>{portion.label}</dt>
        <dd>{figures.grams(portion.weight)}</dd>
      </div>
    }
    <div class="sum">
      <dt>"The {bill.debtor().name} owed"</dt>
      <dd>{figures.grams(bill.settlement(bill.debtor()).owed)}</dd>
    </div>
  </dl>
}
