import icons { Icon }
import ../forms/heading_forms { NewBillForm }
import ../state/store

pub var is_open = false

pub fn close() { @is_open = false }

// It waits for the saved bills, since a new one is numbered after them.
pub view NewBillButton(label: Str, ...button) {
  <button disabled={store.is_loading} on.click={@is_open = true} ...>
    <Icon name={icons.plus}/><span>{label}</span>
  </button>
}

// It's drawn apart from its button, whose screen another tab's change can replace.
pub view NewBillDialog() {
  if @is_open { <NewBillForm on.close={close()}/> }
}
