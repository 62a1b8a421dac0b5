// A file of every account, since a browser's storage is easily cleared.
import browser
import json { Json }
import widgets/dialog
import widgets/toasts
import ../rules/account { Account }
import ../rules/bounds { UncheckedAccount, are_within_bounds }
import ./book
import ./calendar
import ./numbers
import ./store

// `highest_number` is the highest that a real bill has had, even one that has gone. Older backups
// don't have it.
data Backup { accounts: Map<Text, Account>, highest_number: Int = 0 }
Backup is Json { is_saved = true }

data UncheckedBackup { accounts: Map<Text, UncheckedAccount>, highest_number: Int = 0 }
UncheckedBackup is Json

fn read_backup(text: Str) -> Backup? {
  unchecked = try json.try_decode<UncheckedBackup>(text)
  if not are_within_bounds(unchecked.accounts.values(), unchecked.highest_number) { return none }
  json.try_decode<Backup>(text)
}

fn count_of_bills(accounts: Map<Text, Account>) -> Text {
  accounts.map((_, account) => account.bills.size).sum().with_noun("bill", "bills")
}

pub fn download(name: Str = "bills") {
  text = json.encode(Backup { accounts: store.accounts, highest_number: numbers.highest_real })
  Files.download(File([text], "{name}-{calendar.today()}.json"))
}

pub action restore(file: File) {
  skip if running

  text = await Files.read_text(file)
  backup = read_backup(text else "")
    else return toasts.show("That file isn't a backup of these bills, or is damaged.", kind: :error)

  safeguard = if store.accounts.is_empty() {
    ""
  } else {
    "A backup of the bills that are here will be downloaded first. "
  }

  also_lost = if store.has_unreadable { " So will any account that couldn't be read." } else { "" }
  is_sure = await dialog.confirm(
    "Replace the {count_of_bills(store.accounts)} here with the backup's {count_of_bills(backup.accounts)}?",
    detail: "{safeguard}Anything that was entered after the chosen backup was made will be erased from this browser.{also_lost}",
    accept: "Replace",
    is_destructive: true,
  )
  if not is_sure { return }

  replace_with(backup) catch problem { toasts.show(problem.message, kind: :error) }
}

fn replace_with(backup: Backup) {
  book.get_ready_to_replace()
  if not store.accounts.is_empty() { download(name: "bills-before-restore") }
  book.replace_all(backup.accounts, backup.highest_number)
}
