import time
import ./sample { sample_account }
import ./views/bill_screen { BillScreen }

var account = sample_account(time.date(Clock.now()))

view Page() {
  <BillScreen account={@account} bill={@account.latest()}/>
}
