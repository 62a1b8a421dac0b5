// What has been typed about a payment.
import ../rules/item { Item, Method, Payment }
import ../wording/figures
import ./typed

pub data PaymentEntry { amount: Text = "", method: Method = :cash, note: Text = "" }

// What the form opens with.
pub fn PaymentEntry.opened(saved: Item?) -> PaymentEntry {
  claim if saved is some(:payment(payment)) {
    result.method == payment.method and result.note == payment.note
  }

  some(:payment(payment)) = saved else return PaymentEntry {}
  PaymentEntry {
    amount: figures.for_field(payment.amount),
    method: payment.method,
    note: payment.note,
  }
}

pub fn PaymentEntry.payment(self) -> Payment {
  claim if succeeds { result.method == @method }

  Payment { amount: typed.amount(@amount, :amount), method: @method, note: @note.trim() }
}

pub proof fn an_untouched_payment_is_the_same(saved: Payment) {
  spec again = PaymentEntry.opened(:payment(saved)).payment()
  claim again.amount == saved.amount and again.method == saved.method

  typed.an_amount_reads_back(saved.amount, :amount)
}

test "a payment that's opened and saved again is the same" (entered: Payment) {
  saved = Payment { ..entered, note: entered.note.trim() }
  expect PaymentEntry.opened(:payment(saved)).payment() == saved
}
