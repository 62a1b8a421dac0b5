// The screen on which a clerk works on one bill.
import page
import widgets/shortcuts
import ../forms/conversion_form { ConversionForm }
import ../forms/line_dialog { Target }
import ../forms/payment_form { PaymentForm }
import ../forms/piece_form { OldGoldForm, OrnamentForm }
import ../rules/account { Account }
import ../rules/bill { Bill }
import ../rules/section { Section, section_of }
import ../state/bill_id { BillId }
import ../state/store
import ./bill_table { BillTable }
import ./frame { Frame }
import ./keys { KeyHints, Shortcut }
import ./sheet { Sheet }
import ./summary { BalanceStrip, Summary }
import ./toolbar { Toolbar }

pub view BillScreen(id: BillId, account: Account, bill: Bill) {
  var editing: (Section, Target)? = none
  var listener = shortcuts.Listener()
  live is_open = account.is_open(bill.number)

  fn add_line(section: Section) {
    @editing = (section, Target { bill: id, line: page.uuid(), saved: none })
  }

  fn change_line(line: Str) {
    item = bill.items.get(line) else return
    @editing = (section_of(item), Target { bill: id, line, saved: item })
  }

  fn run(shortcut: Shortcut) {
    match shortcut {
      :add(section) => add_line(section)
      :undo => store.undo(id)
      :redo => store.redo(id)
    }
  }

  <title>"Bill {bill.number} · {account.customer}"</title>
  <Frame
    on.keydown={
      if @is_open and @listener.press(event, keys.commands) is some(shortcut) { run(shortcut) }
    }
  >
    <main>
      <Toolbar id={id} account={account} bill={bill}/>
      <Sheet account={account} bill={bill}>
        <BillTable
          bill={bill}
          is_open={@is_open}
          on.add={add_line(value)}
          on.pick={change_line(value)}
        />
      </Sheet>
      <div class="beside screen-only">
        <Summary bill={bill}/> if @is_open { <KeyHints/> }
      </div>
    </main>
    <BalanceStrip balance={bill.closing()}/>
  </Frame>
  if @editing is some((section, target)) {
    <LineForm
      section={section}
      target={target}
      bill={bill}
      account={account}
      on.close={@editing = none}
    />
  }
}

view LineForm(section: Section, target: Target, bill: Bill, account: Account, on.close) {
  live rest = bill.closing_without(target.line)

  match section {
    :ornaments => <OrnamentForm target={target} account={account} on.close={on.close()}/>
    :old_gold => <OldGoldForm target={target} account={account} on.close={on.close()}/>
    :conversions => <ConversionForm target={target} rest={@rest} on.close={on.close()}/>
    :payments => <PaymentForm target={target} rest={@rest} on.close={on.close()}/>
  }
}
