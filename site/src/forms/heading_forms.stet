// The forms that start a bill, and that change its customer's name, date, opening balances and
// usual terms.
import router
import text_search
import widgets/combobox
import ../entry/heading_entry { HeadingEntry }
import ../entry/typed { Problem }
import ../rules/account { Account }
import ../rules/bill { Balance, Bill }
import ../rules/item { Party }
import ../state/bill_id { BillId }
import ../state/book
import ../state/calendar
import ../state/store
import ../wording/figures
import ./parts { Complaint, FormDialog, NumberField, is_at_fault }

const max_suggestions = 8

pub view NewBillForm(customer: Str = "", on.close) {
  var entry = HeadingEntry { customer, date: calendar.today() }
  var problem: Problem? = none

  // It's looked up only as the name is filled in, so another tab can't change what the form shows.
  var source = book.source_for(customer)

  fn start() {
    id = book.start_bill(@entry.new_bill(@source)) catch mistake {
      @problem = mistake
      return
    }

    router.push(id.address())
    on.close()
  }

  <FormDialog
    title="New bill"
    save_label="Start the bill"
    problem={edit @problem}
    on.save={start()}
    on.close={on.close()}
  >
    <NameAndDate
      entry={edit @entry}
      known={store.accounts.map((_, account) => copy account.customer)}
      problem={@problem}
      on.name={@source = book.source_for(value)}
    />
    if @source is some(bill) {
      <p class="alert">
        "{figures.grams(bill.closing.gold)} of fine gold and {figures.rupees(bill.closing.rupees)} "
        "will be carried forward from bill {bill.number}, which then can't be changed."
      </p>
    } else {
      <OpeningFields entry={edit @entry} problem={@problem}/>
      <UsualFields entry={edit @entry} problem={@problem}/>
    }
  </FormDialog>
}

pub view DetailsForm(id: BillId, account: Account, bill: Bill, on.close) {
  var seen = account.heading()
  var entry = HeadingEntry.from_heading(@seen)
  var problem: Problem? = none
  live carried: Balance? = if account.bills[0].number == bill.number { none } else { bill.opening }

  fn save() {
    book.change(id, :set_heading(@entry.heading(@carried), @seen)) catch mistake {
      @problem = mistake
      return
    }

    on.close()
  }

  <FormDialog
    title="Details of bill {bill.number}"
    save_label="Save"
    problem={edit @problem}
    on.save={save()}
    on.close={on.close()}
  >
    <NameAndDate entry={edit @entry} known={[]} problem={@problem}/>
    if @carried is none {
      <OpeningFields entry={edit @entry} problem={@problem}/>
    } else {
      <p class="muted">
        "The name is on all of this customer's bills. The opening balances are carried from the bill before."
      </p>
    }
    <UsualFields entry={edit @entry} problem={@problem}/>
  </FormDialog>
}

view NameAndDate(edit entry: HeadingEntry, known: [Text], problem: Problem?, on.name: Text) {
  live matches = known
    .filter(name => name != @entry.customer and text_search.contains(name, @entry.customer))
    .sorted()

  fn fill_in(name: Text) {
    @entry.customer = name
    on.name(name)
  }

  <div class="fields">
    <div>
      <label>
        "Customer"
        <combobox.Combobox
          aria-label="Customer"
          no_options=""
          autofocus={is_at_fault(:customer, problem)}
          text={@entry.customer}
          options={@matches[..min(@matches.size, max_suggestions)]}
          on.input={fill_in(value)}
          on.pick={fill_in(value)}
        >
          view row(name) { {name} }
        </combobox.Combobox>
      </label>
      <Complaint field={:customer} problem={problem}/>
    </div>
    <div>
      <label>"Date" <input type="date" value={edit @entry.date}/></label>
      <Complaint field={:date} problem={problem}/>
    </div>
  </div>
}

view OpeningFields(edit entry: HeadingEntry, problem: Problem?) {
  <p class="muted">"A customer's first bill can open with balances from your old books."</p>
  <div class="fields wide-fields">
    <NumberField
      label="Opening fine gold"
      after="g"
      text={edit @entry.gold}
      field={:opening_gold}
      problem={problem}
    >
      <DebtorSelect label="Who owes the gold" debtor={edit @entry.gold_debtor}/>
    </NumberField>
    <NumberField
      label="Opening rupees"
      before="₹"
      text={edit @entry.rupees}
      field={:opening_rupees}
      problem={problem}
    >
      <DebtorSelect label="Who owes the rupees" debtor={edit @entry.rupee_debtor}/>
    </NumberField>
  </div>
}

view UsualFields(edit entry: HeadingEntry, problem: Problem?) {
  <p class="muted">
    "Usual terms fill in each new ornament for this customer, and aren't printed."
  </p>
  <div class="fields wide-fields">
    <NumberField
      label="Usual wastage"
      after="% of net weight"
      text={edit @entry.wastage}
      field={:usual_wastage}
      problem={problem}
    />
    <NumberField
      label="Usual making charge"
      before="₹"
      after="per net g"
      text={edit @entry.making}
      field={:usual_making}
      problem={problem}
    />
  </div>
}

view DebtorSelect(label: Str, edit debtor: Party) {
  <select aria-label={label} value={edit @debtor}>
    for party in Party.all { <option value={party.name}>"{party.name} owes"</option> }
  </select>
}
