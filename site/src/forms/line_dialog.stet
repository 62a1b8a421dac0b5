// The dialog around each kind of line's fields, which saves the line or removes it.
import ../entry/typed { Problem }
import ../rules/account { Change }
import ../rules/bill { Balance }
import ../rules/item { Item }
import ../state/bill_id { BillId }
import ../state/book
import ../views/figure { Figure }
import ../wording/figures { grams, rupees }
import ./parts { FormDialog, Preview }

// The line that a form is for. A new one has its id already, and `saved` is none.
pub data Target { bill: BillId, line: Text, saved: Item? }

// What a form's fields amount to so far.
pub type Reading = ready(Item) | unready(Problem)

pub fn Reading.of(read_fields: fn() -> Item fails Problem) -> Reading {
  Reading.ready(read_fields()) catch problem { :unready(problem) }
}

pub fn Reading.item(self) -> Item? {
  if self is :ready(item) { item } else { none }
}

pub view LineDialog(
  title: Str,
  target: Target,
  reading: Reading,
  edit problem: Problem?,
  is_filled_in: Bool = false,
  on.close,
  children: view(),
) {
  fn make(change: Change) {
    book.change(target.bill, change) catch refusal {
      @problem = refusal
      return
    }

    on.close()
  }

  fn save() {
    match reading {
      :ready(item) => make(:put(target.line, item, target.saved))
      :unready(mistake) => @problem = mistake
    }
  }

  <FormDialog
    title={title}
    save_label={if target.saved is none { "Add to the bill" } else { "Save" }}
    problem={edit @problem}
    is_filled_in={is_filled_in}
    on.save={save()}
    on.close={on.close()}
  >
    children()
    view buttons() {
      if target.saved is some(seen) {
        <button type="button" on.click={make(:remove(target.line, seen))}>
          "Remove from the bill"
        </button>
      }
    }
  </FormDialog>
}

// Both balances without a line, and with it.
pub view BeforeAndAfter(rest: Balance, item: Item?) {
  <Preview>
    view gold() {
      <Figure label="Fine gold before" value={grams(rest.gold)}/>
      <Figure label="This line" value={item.map(it => grams(it.gold()))}/>
      <Figure
        label="Fine gold after"
        value={item.map(it => grams(rest.gold + it.gold()))}
        is_sum={true}
      />
    }
    view money() {
      <Figure label="Rupees before" value={rupees(rest.rupees)}/>
      <Figure label="This line" value={item.map(it => rupees(it.rupees()))}/>
      <Figure
        label="Rupees after"
        value={item.map(it => rupees(rest.rupees + it.rupees()))}
        is_sum={true}
      />
    }
  </Preview>
}
