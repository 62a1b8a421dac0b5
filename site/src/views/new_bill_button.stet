import icons { Icon }
import ../forms/heading_forms { NewBillForm }
import ../state/book

// It waits for the saved bills, since a new one is numbered after them.
pub view NewBillButton(label: Str, ...button) {
  var is_open = false

  <button disabled={book.is_loading} on.click={@is_open = true} ...>
    <Icon name={icons.plus}/><span>{label}</span>
  </button>
  if @is_open { <NewBillForm on.close={@is_open = false}/> }
}
