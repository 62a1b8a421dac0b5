// A bill as plain text, to paste into a message to the customer.
import ../rules/account { Account }
import ../rules/bill { Bill }
import ../rules/section { Section }
import ./figures { grams, rupees }
import ./lines { Line, lines_of }
import ./owed { Owed }

fn summary(line: Line) -> Text {
  weighing = if line.net.is_empty() { "" } else { " ({line.net} g net at {line.purity})" }
  totals = [line.gold, line.rupees].filter(total => not total.is_empty())
  workings = line.gold_workings.map(working => "\n   {working}").join("")
  "• {line.title}{weighing}: {totals.join(", ")}{workings}"
}

// A copy of a closed bill says so, or its balances could be asked for twice.
pub fn carried_note(next: Int) -> Text {
  "Both balances were carried to bill {next}, and are to be settled there."
}

pub fn message_for(account: Account, bill: Bill) -> Text {
  var text = "Bill {bill.number}, {figures.date(bill.date)}\n{account.customer}\n\n"
  text.add("Opening balance: {grams(bill.opening.gold)}, {rupees(bill.opening.rupees)}\n\n")
  for section in Section.all {
    listed = lines_of(bill).filter(line => line.section == section).map(summary)
    if not listed.is_empty() { text.add("{section.title}\n{listed.join("\n")}\n\n") }
  }

  closing = bill.closing()
  balances = [Owed.gold(closing.gold), :rupees(closing.rupees)]
  text.add(balances.map(it => "{it.caption()}: {it.in_figures()}").join("\n"))
  if account.carried_to(bill.number) is some(next) { text.add("\n{carried_note(next)}") }
  text
}
