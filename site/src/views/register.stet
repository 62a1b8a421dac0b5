// The list of every bill, under what's outstanding in all.
import fields
import icons { Icon }
import time
import uploads
import extra/data_table
import ../rules/account { Account }
import ../rules/position { Position }
import ../rules/units { Grams, Rupees }
import ../sample { is_sample }
import ../state/backup
import ../state/bill_id { BillId }
import ../state/store
import ../wording/figures

data Listing {
  number: Int,
  account: Text,
  customer: Text,
  date: time.Date,
  status: Text,
  is_open: Bool,
  is_sample: Bool,
  gold: Grams,
  rupees: Rupees,
}

pub Listing is fields.Fields

fn listings(accounts: Map<Text, Account>) -> List<Listing> {
  var all = List<Listing>()
  for key, account in accounts {
    for bill in account.bills {
      closing = bill.closing()
      is_open = account.is_open(bill.number)
      all.push(Listing {
        number: bill.number,
        account: key,
        customer: account.customer,
        date: bill.date,
        status: if is_open { "Open" } else { "Carried forward" },
        is_open,
        is_sample: is_sample(key, account),
        gold: closing.gold,
        rupees: closing.rupees,
      })
    }
  }

  all
}

pub view Register() {
  live position = Position(store.accounts)
  live columns = [
    data_table.column("customer", "Customer", cell_class: "wrap"),
    data_table.column("number", "Bill"),
    data_table.column("date", "Date"),
    data_table.column("status", "Status", filter: true),
    data_table.column("gold", "Fine gold", searchable: false),
    data_table.column("rupees", "Rupees", searchable: false),
  ]
  live table = data_table.table(
    listings(store.accounts),
    it => "{it.account} {it.number}",
    @columns,
    default_sort: "-number",
  )

  <title>"All bills"</title>
  <main class="flow">
    <header><h1>"All bills"</h1><BackupButtons/></header>
    <dl class="position">
      <div class="gold">
        <dt>"Fine gold to receive"</dt><dd>{figures.grams(@position.to_receive.gold)}</dd>
      </div>
      <div class="money">
        <dt>"Rupees to receive"</dt><dd>{figures.rupees(@position.to_receive.rupees)}</dd>
      </div>
      <div class="gold">
        <dt>"Fine gold to give"</dt><dd>{figures.grams(@position.to_give.gold)}</dd>
      </div>
      <div class="money">
        <dt>"Rupees to pay"</dt><dd>{figures.rupees(@position.to_give.rupees)}</dd>
      </div>
    </dl>
    if store.accounts.any((key, account) => is_sample(key, account)) {
      <p class="left-out muted">"The sample isn't counted in these totals."</p>
    }
    <div class="paper">
      <data_table.DataTable table={@table} label="Bills" empty="There are no bills yet.">
        view cell(listing, field) { <Cell listing={listing} field={field}/> }
      </data_table.DataTable>
    </div>
  </main>
}

view BackupButtons() {
  <div class="row">
    <button on.click={backup.download()}><Icon name={icons.download}/>"Back up"</button>
    <uploads.FileButton
      accept=".json"
      multiple={false}
      on.files={for file in value { backup.restore(file) }}
    >
      <Icon name={icons.upload}/>"Restore"
    </uploads.FileButton>
  </div>
}

view Cell(listing: Listing, field: Str) {
  live is_counted = listing.is_open and not listing.is_sample
  live id = BillId { account: listing.account, number: listing.number }

  match field {
    "customer" => <a class="row-link" href={@id.address()}>{listing.customer}</a>
    "number" => "{listing.number}"
    "date" => "{figures.date(listing.date)}"
    "status" => {
      <span class="badge" class.success={listing.is_open}>{listing.status}</span>
      if listing.is_sample { " " <span class="badge warning">"Sample"</span> }
    }
    "gold" => <span class.muted={not @is_counted}>{figures.grams(listing.gold)}</span>
    else => <span class.muted={not @is_counted}>{figures.rupees(listing.rupees)}</span>
  }
}
