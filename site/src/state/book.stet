// Every customer's account, saved in the browser and the same in each of its tabs.
import storage
import ../entry/typed { Problem }
import ../rules/account { Account, AlreadyCarried, Change }
import ../rules/bill { Overconverted }
import ../sample { sample_account }
import ../wording/figures
import ./calendar

const sample_key = "sample"

// Which account a bill is in, and its number.
pub data BillId { account: Text, number: Int }

pub fn BillId.address(self) -> Href { "/?account={@account}&bill={@number}" }

live store = storage.records<Account>("accounts")
live has_visited = storage.slot("has-visited", false)

pub live is_loading = @store.is_loading
pub live accounts = @store.all

pub live newest = @accounts
  .map((key, account) => BillId { account: key, number: account.latest().number })
  .max_by(id => id.number)

task add_the_sample_once {
  run while not @store.is_loading

  if @has_visited.value { return }
  if @accounts.is_empty() { @store.set(sample_key, sample_account(calendar.today)) }
  @has_visited.set(true)
}

pub live storage_problem: Text? = if @store.is_unavailable {
  "This browser won't let the page save anything, so bills will be lost when it's closed."
} else if not @store.unreadable.is_empty() {
  "{@store.unreadable.size.with_noun("saved account", "saved accounts")} couldn't be read, so some bills are missing."
} else {
  none
}

const out_of_date = Problem {
  field: none,
  message: "This bill has been carried forward or deleted, so it can't be changed.",
}

fn settled_twice(refusal: Overconverted) -> Problem {
  excess = figures.grams(refusal.excess)
  Problem {
    field: none,
    message: "That would leave {excess} more converted to rupees than is owed. Gold is settled only once, so reduce a conversion first.",
  }
}

pub fn change(id: BillId, wanted: Change) {
  var account = @accounts.get(id.account) else fail out_of_date
  account.change(id.number, wanted) catch refusal {
    match refusal {
      Overconverted(excess) => fail settled_twice(excess)
      AlreadyCarried(_) => fail out_of_date
    }
  }

  @store.set(id.account, account)
}
