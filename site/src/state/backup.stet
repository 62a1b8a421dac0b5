// A file of every account, since a browser's storage is easily cleared.
import browser
import json { Json }
import widgets/dialog
import widgets/toasts
import ../rules/account { Account }
import ./book
import ./calendar

// `highest_number` is the highest that a real bill has had, even one that has gone. Older backups
// don't have it.
data Backup { accounts: Map<Text, Account>, highest_number: Int = 0 }
Backup is Json { is_saved = true }

fn count_of_bills(accounts: Map<Text, Account>) -> Text {
  accounts.map((_, account) => account.bills.size).sum().with_noun("bill", "bills")
}

pub fn download() {
  text = json.encode(Backup { accounts: book.accounts, highest_number: book.highest_real })
  Files.download(File([text], "bills-{calendar.today}.json"))
}

pub action restore(file: File) {
  skip if running

  text = await Files.read_text(file)
  backup = json.try_decode<Backup>(text else "")
    else return toasts.show("That file isn't a backup of these bills, or is damaged.", kind: :error)

  also_lost = if book.has_unreadable { " So will any account that couldn't be read." } else { "" }
  is_sure = await dialog.confirm(
    "Replace the {count_of_bills(book.accounts)} here with the backup's {count_of_bills(backup.accounts)}?",
    detail: "Anything that was entered after the backup was made will be lost.{also_lost}",
    accept: "Replace",
    is_destructive: true,
  )
  if not is_sure { return }

  book.replace_all(backup.accounts, backup.highest_number) catch problem {
    toasts.show(problem.message, kind: :error)
  }
}
