// The form for money that's paid, by the customer or to them.
import ../entry/payment_entry { PaymentEntry }
import ../entry/typed { Problem }
import ../rules/bill { Balance }
import ../rules/item { Method }
import ../wording/figures
import ./line_dialog { BeforeAndAfter, LineDialog, Reading, Target }
import ./parts { NumberField }

// `rest` is the bill's balance without this line.
pub view PaymentForm(target: Target, rest: Balance, on.close) {
  var entry = PaymentEntry.opened(target.saved)
  var problem: Problem? = none
  live reading = Reading.of(() => :payment(@entry.payment()))

  fn settle_in_full() {
    @entry.amount = figures.for_field(rest.rupees.abs())
    if rest.rupees < 0 {
      @entry.method = :paid_out
    } else if @entry.method is :paid_out {
      @entry.method = :cash
    }

    @problem = none
  }

  <LineDialog
    title="Payment"
    target={target}
    reading={@reading}
    problem={edit @problem}
    on.close={on.close()}
  >
    <div class="fields">
      <NumberField
        label="Amount"
        before="₹"
        text={edit @entry.amount}
        field={:amount}
        problem={@problem}
      />
      <label>
        "Kind"
        <select value={edit @entry.method}>
          for method in Method.all { <option value={method.name}>{method.label}</option> }
        </select>
      </label>
      <label>"Note" <input value={edit @entry.note}/></label>
    </div>
    if rest.rupees != 0 {
      <div class="row">
        <button type="button" class="small" on.click={settle_in_full()}>
          "All {figures.rupees(rest.rupees.abs())}"
        </button>
      </div>
    }
    <BeforeAndAfter rest={rest} item={@reading.item()}/>
  </LineDialog>
}
