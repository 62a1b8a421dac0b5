import time
import ./sample { sample_account }
import ./views/sheet { Sheet }

var account = sample_account(time.date(Clock.now()))

view Page() {
  <main class="flow"><Sheet customer={@account.customer} bill={@account.latest()}/></main>
}
