// Chooses the screen. Addresses differ only in their query, so that any static host can serve them.
import router
import widgets/dialog
import widgets/toasts
import ./state/bill_id { BillId }
import ./state/book
import ./state/first_visit
import ./state/store
import ./views/bill_screen { BillScreen }
import ./views/frame { Frame }
import ./views/new_bill_dialog { NewBillButton, NewBillDialog }
import ./views/register { Register }

// No screen writes to the store by itself, which would get around the claims below.
claim never uses store.write except [
  book.change,
  book.start_bill,
  book.delete_bill,
  book.replace_all,
  first_visit.add_the_sample_once,
]

// A bill is erased only once the clerk has said yes.
claim before book.delete_bill(_, _) { dialog.confirm returned true }
claim before book.replace_all(_, _) { dialog.confirm returned true }

// Before a restore erases any bill, its number is safe and the clerk is handed a file.
claim before book.replace_all(_, _) { book.get_ready_to_replace returned _ }
claim before book.replace_all(_, _) { store.accounts.is_empty() or Files.download called }

view Page(account: Text? = none, bill: Int = 0, show: Text = "") at "/" {
  if store.is_loading {
    <Frame><main aria-busy="true"></main></Frame>
  } else if show == "all" {
    <Frame><Register/></Frame>
  } else if account is some(key) {
    <SavedBill id={BillId { account: key, number: bill }} key="{key} {bill}"/>
  } else {
    <Frame><NewestBill/></Frame>
  }
  <NewBillDialog address={(account, bill, show)}/>
  <dialog.ConfirmDialog/>
  <toasts.ToastList/>
}

// Moves to the newest bill's own address, so that it stays in view when another tab starts a newer.
view NewestBill() {
  task open {
    // Another address would close New bill, and lose what's been typed there.
    run while not new_bill_dialog.is_open
    restart on book.newest

    if book.newest is some(id) { router.replace(id.address()) }
  }

  <main class="flow">
    if book.newest is none {
      <div class="empty">
        <h1>"No bills yet"</h1>
        <p>"A bill keeps two totals for a customer, one in fine gold and one in rupees."</p>
        <NewBillButton label="Start the first bill" class="primary"/>
      </div>
    }
  </main>
}

view SavedBill(id: BillId) {
  if store.accounts.get(id.account) is some(account)
      and account.bills.first_where(it => it.number == id.number) is some(bill) {
    <BillScreen id={id} account={account} bill={bill}/>
  } else {
    <Frame><MissingBill/></Frame>
  }
}

view MissingBill() {
  <main class="flow">
    <div class="empty">
      <h1>"That bill isn't here"</h1>
      <p>"It was deleted, or was made in another browser."</p>
      <a href="/?show=all">"See the saved bills"</a>
    </div>
  </main>
}
