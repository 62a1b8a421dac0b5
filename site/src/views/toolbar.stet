// The row above a bill: links along the customer's bills, and what can be done with this one.
import icons { Icon }
import router
import widgets/dialog
import widgets/menus
import widgets/toasts
import ../forms/heading_forms { DetailsForm }
import ../forms/letterhead_form { LetterheadForm }
import ../rules/account { Account }
import ../rules/bill { Bill }
import ../sample { is_sample }
import ../state/bill_id { BillId }
import ../state/book
import ../state/history
import ../state/store
import ../wording/message { message_for }
import ./new_bill_dialog

type OpenForm = details | letterhead

pub view Toolbar(id: BillId, account: Account, bill: Bill) {
  var open_form: OpenForm? = none
  live is_open = account.is_open(bill.number)
  live earlier = account.brought_from(bill.number)
  live later = account.carried_to(bill.number)

  <div class="bill-tools screen-only">
    <p class="standing">
      if is_sample(id.account, account) {
        <span>
          "A sample to try things on. "
          if @is_open {
            <button class="link" on.click={ask_to_delete(id, account)}>"Delete it"</button>
          }
        </span>
      }
      if @earlier is some(number) {
        <a href={BillId { ..id, number }.address()}>
          <Icon name={icons.arrow_left}/>"Brought from bill {number}"
        </a>
      }
      if @later is some(number) {
        <span class="badge"><Icon name={icons.lock}/>"Closed"</span>
        <a href={BillId { ..id, number }.address()}>
          "Carried to bill {number}"<Icon name={icons.arrow_right}/>
        </a>
      }
    </p>
    <div class="actions">
      if @is_open {
        <button class="ghost" disabled={not history.can_undo(id)} on.click={store.undo(id)}>
          <Icon name={icons.undo_2}/>"Undo"
        </button>
        <button class="ghost" disabled={not history.can_redo(id)} on.click={store.redo(id)}>
          <Icon name={icons.redo_2}/>"Redo"
        </button>
      }
      <menus.Menu class="ghost">
        view label() { "More" <Icon name={icons.chevron_down}/> }
        <menus.MenuItem on.click={copy_text(message_for(account, bill))}>
          "Copy as a message"
        </menus.MenuItem>
        <menus.MenuItem on.click={@open_form = :letterhead}>"Shop's letterhead"</menus.MenuItem>
        if @is_open {
          <menus.MenuItem on.click={@open_form = :details}>
            "Name, date, balances and terms"
          </menus.MenuItem>
          <menus.MenuItem on.click={new_bill_dialog.carry_forward(id, account.customer)}>
            "Carry forward to a new bill"
          </menus.MenuItem>
          <menus.MenuItem on.click={ask_to_delete(id, account)}>"Delete this bill"</menus.MenuItem>
        }
      </menus.Menu>
      <button class="primary" on.click={Window.print()}><Icon name={icons.printer}/>"Print"</button>
    </div>
  </div>
  if @open_form is some(:details) {
    <DetailsForm id={id} account={account} bill={bill} on.close={@open_form = none}/>
  }
  if @open_form is some(:letterhead) { <LetterheadForm on.close={@open_form = none}/> }
}

action copy_text(text: Text) {
  skip if running

  if await Clipboard.write(text) {
    toasts.show("The bill is copied, ready to paste.", kind: :success)
  } else {
    toasts.show("This browser wouldn't copy the bill.", kind: :error)
  }
}

action ask_to_delete(id: BillId, account: Account) {
  skip if running

  earlier = account.brought_from(id.number)
  reopens = if earlier is some(number) { " Bill {number} will be open again." } else { "" }
  is_sure = await dialog.confirm(
    "Delete bill {id.number}?",
    detail: "This can't be undone.{reopens}",
    accept: "Delete",
    is_destructive: true,
  )
  if not is_sure { return }

  book.delete_bill(id, account) catch problem { return toasts.show(problem.message, kind: :error) }
  router.replace(if earlier is some(number) { BillId { ..id, number }.address() } else { "/" })
}
