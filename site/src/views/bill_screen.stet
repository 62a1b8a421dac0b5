// The screen on which a clerk works on one bill.
import ../rules/account { Account }
import ../rules/bill { Bill }
import ./sheet { Sheet }
import ./summary { Summary }

pub view BillScreen(account: Account, bill: Bill) {
  <title>"Bill {bill.number} · {account.customer}"</title>
  <main>
    <Sheet customer={account.customer} bill={bill}/>
    <div class="beside"><Summary bill={bill}/></div>
  </main>
}
