// The bill as a sheet of paper, which is all that's printed.
import ../rules/bill { Bill }
import ../wording/figures

pub view Sheet(customer: Str, bill: Bill, children: view()) {
  <article class="sheet">
    <header>
      <div>
        <p class="caption muted">"Bill to"</p>
        <h1>{customer}</h1>
      </div>
      <div class="reference">
        <p class="bill-number">"Bill {bill.number}"</p>
        <p class="bill-date muted">{figures.date(bill.date)}</p>
      </div>
    </header>
    children()
    <Balances bill={bill}/>
    <GoldAccount bill={bill}/>
  </article>
}

view Balances(bill: Bill) {
  live closing = bill.closing()

  <footer>
    <div class="balance gold">
      <p class="caption">"Fine gold · {figures.who_owes(@closing.gold.units)}"</p>
      <strong>{figures.grams(@closing.gold.abs())}</strong>
      <p class="words">{figures.grams_in_words(@closing.gold)}</p>
    </div>
    <div class="balance money">
      <p class="caption">"Rupees · {figures.who_owes(@closing.rupees.units)}"</p>
      <strong>{figures.rupees(@closing.rupees.abs())}</strong>
      <p class="words">{figures.rupees_in_words(@closing.rupees)}</p>
    </div>
  </footer>
}

view GoldAccount(bill: Bill) {
  live gold = bill.settlement(bill.debtor())

  if @gold.owed > 0 {
    <p class="small-print">
      "Of the {figures.grams(@gold.owed)} of fine gold that the {bill.debtor().name} owed, "
      "{figures.grams(@gold.in_metal)} is settled in metal, "
      "{figures.grams(@gold.converted)} is converted to rupees "
      "and {figures.grams(@gold.outstanding)} is outstanding."
    </p>
  }
}
