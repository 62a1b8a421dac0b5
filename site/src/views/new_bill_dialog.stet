// The page's one New bill form, and when it opens and closes. It's drawn apart from the screens,
// since another tab's change can replace the one behind it, and mustn't lose what's been typed.
import icons { Icon }
import ../forms/heading_forms { NewBillForm }
import ../state/bill_id { BillId }
import ../state/store

// Carry forward fills in the customer's name, and says which bill it was chosen on.
data Request { customer: Text = "", chosen_on: BillId? = none }

var request: Request? = none
pub live is_open = @request is not none

pub fn carry_forward(id: BillId, customer: Str) { @request = Request { customer, chosen_on: id } }

// It waits for the saved bills, since a new one is numbered after them.
pub view NewBillButton(label: Str, ...button) {
  <button disabled={store.is_loading} on.click={@request = Request {}} ...>
    <Icon name={icons.plus}/><span>{label}</span>
  </button>
}

// `address` is the parts of the address that choose the screen.
pub view NewBillDialog(address: (Text?, Int, Text)) {
  // Back leaves it behind, as it does the forms that are drawn on a screen.
  task close_at_another_address {
    restart on address

    @request = none
  }

  // There's nothing to carry forward once another tab has deleted the bill.
  task close_with_its_bill {
    run while @request?.chosen_on is some(id) and not store.has_bill(id)

    @request = none
  }

  if @request is some(asked) {
    <NewBillForm customer={asked.customer} on.close={@request = none}/>
  }
}
