// The bill as a sheet of paper, which is all that's printed.
import ../rules/account { Account }
import ../rules/bill { Bill }
import ../state/shop
import ../wording/figures
import ../wording/message { carried_note }
import ../wording/owed { Owed }

pub view Sheet(account: Account, bill: Bill, children: view()) {
  <article class="sheet">
    if shop.letterhead != (shop.Letterhead {}) {
      <div class="letterhead">
        <p class="shop">{shop.letterhead.name}</p>
        <p class="muted">{shop.letterhead.address}</p>
      </div>
    }
    <header>
      <div>
        <p class="caption muted">"Bill to"</p>
        <h1>{account.customer}</h1>
      </div>
      <div class="reference">
        <p class="bill-number">"Bill {bill.number}"</p>
        <p class="bill-date muted">{figures.date(bill.date)}</p>
      </div>
    </header>
    children()
    <Balances bill={bill}/>
    if account.carried_to(bill.number) is some(next) { <p><b>{carried_note(next)}</b></p> }
    <GoldAccount bill={bill}/>
    <p class="small-print">
      "Stones are left out of every gold weight. Outstanding gold is owed as gold, with no rate fixed. This isn't a tax invoice."
    </p>
    <div class="signatures"><p>"Customer's signature"</p><p>"For the shop"</p></div>
  </article>
}

fn capitalized(words: Str) -> Text { "{words[..1].upper_ascii()}{words[1..]}" }

view Balances(bill: Bill) {
  live closing = bill.closing()

  <footer>
    <div class="balance gold"><Announced balance={:gold(@closing.gold)}/></div>
    <div class="balance money"><Announced balance={:rupees(@closing.rupees)}/></div>
  </footer>
}

view Announced(balance: Owed) {
  <p class="caption">{balance.caption()}</p>
  <strong>{balance.in_figures()}</strong>
  <p class="words">{capitalized(balance.in_words())}</p>
}

view GoldAccount(bill: Bill) {
  live gold = bill.settlement(bill.debtor())

  if @gold.owed > 0 {
    <p class="small-print">
      "Of the {figures.grams(@gold.owed)} of fine gold that the {bill.debtor().name} owed, "
      "{figures.grams(@gold.in_metal)} is settled in metal, "
      "{figures.grams(@gold.converted)} is converted to rupees "
      "and {figures.grams(@gold.outstanding)} is outstanding."
    </p>
  }
}
