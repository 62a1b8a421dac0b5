// A first visit opens on the sample. Once that's deleted, it doesn't come back.
import storage
import ../sample { sample_account, sample_key }
import ./calendar
import ./store

live has_visited = storage.slot("has-visited", false)

task add_the_sample_once {
  run while not store.is_loading

  if @has_visited.value { return }
  if store.accounts.is_empty() {
    store.write(() => :put(sample_key, sample_account(calendar.today())))
  }

  @has_visited.set(true)
}
