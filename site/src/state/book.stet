// Every customer's account, saved in the browser and the same in each of its tabs.
import storage
import ../rules/account { Account }
import ../sample { sample_account }
import ./calendar

const sample_key = "sample"

// Which account a bill is in, and its number.
pub data BillId { account: Text, number: Int }

pub fn BillId.address(self) -> Href { "/?account={@account}&bill={@number}" }

live store = storage.records<Account>("accounts")
live has_visited = storage.slot("has-visited", false)

pub live is_loading = @store.is_loading
pub live accounts = @store.all

pub live newest = @accounts
  .map((key, account) => BillId { account: key, number: account.latest().number })
  .max_by(id => id.number)

task add_the_sample_once {
  run while not @store.is_loading

  if @has_visited.value { return }
  if @accounts.is_empty() { @store.set(sample_key, sample_account(calendar.today)) }
  @has_visited.set(true)
}

pub live storage_problem: Text? = if @store.is_unavailable {
  "This browser won't let the page save anything, so bills will be lost when it's closed."
} else if not @store.unreadable.is_empty() {
  "{@store.unreadable.size.with_noun("saved account", "saved accounts")} couldn't be read, so some bills are missing."
} else {
  none
}
