// The two balances, which stay in view beside the bill, each with how it came about.
import ../rules/bill { Balance, Bill }
import ../rules/breakdown { Breakdown }
import ../rules/item { worth }
import ../rules/units { Weight }
import ../state/day_price
import ../wording/figures
import ../wording/owed { Owed }
import ./figure { Figure }
import ./gold_bar { GoldBar, GoldLegend }

pub view Summary(bill: Bill) {
  <aside aria-label="Balances">
    <GoldCard bill={bill}/>
    <RupeeCard bill={bill}/>
  </aside>
}

// Where there's no room for the cards beside the bill, this stays at the bottom of the window.
pub view BalanceStrip(balance: Balance) {
  <div class="strip screen-only" aria-hidden="true">
    <p class="ingot"><InBrief balance={:gold(balance.gold)}/></p>
    <p class="banknote"><InBrief balance={:rupees(balance.rupees)}/></p>
  </div>
}

view InBrief(balance: Owed) {
  <small>{balance.who()}</small>
  <b>{balance.in_figures()}</b>
}

view Headline(balance: Owed) {
  <h2 class="caption">{balance.caption()}</h2>
  <output>{balance.in_figures()}</output>
}

view GoldCard(bill: Bill) {
  live gold = bill.closing().gold

  <section class="gold-card">
    <header class="ingot"><Headline balance={:gold(@gold)}/></header>
    <div class="details">
      <GoldBar bill={bill}/>
      <GoldLegend bill={bill}/>
      if Weight.of(@gold.abs()) is some(outstanding) { <Estimate outstanding={outstanding}/> }
    </div>
  </section>
}

view Estimate(outstanding: Weight) {
  <p class="estimate">
    if day_price.on_screen is some(rate) {
      "At today's price the outstanding gold would be "
      <b>{figures.rupees(worth(outstanding, rate, day_price.fineness))}</b>
      ". It's owed as gold until it's converted."
    } else {
      "Set today's price to see what the outstanding gold is worth."
    }
  </p>
}

view RupeeCard(bill: Bill) {
  live rupees = bill.closing().rupees
  live parts = Breakdown(bill)

  <section class="rupee-card">
    <header class="banknote"><Headline balance={:rupees(@rupees)}/></header>
    <div class="details">
      <dl class="figures">
        if @parts.opening != 0 {
          <Figure label="Opening balance" value={figures.rupees(@parts.opening)}/>
        }
        <Figure label="Making" value={figures.rupees(@parts.making)}/>
        <Figure label="Stones" value={figures.rupees(@parts.stones)}/>
        <Figure label="Gold converted" value={figures.rupees(@parts.gold)}/>
        <Figure label="Payments" value={figures.rupees(@parts.payments)}/>
      </dl>
    </div>
  </section>
}
