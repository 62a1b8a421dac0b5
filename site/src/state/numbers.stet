// Remembers the highest number that a real bill has had, so that it's never given again.
import storage
import ../rules/numbering
import ../wording/refusals
import ./store

// That bill may have been here, or in a backup that was restored here. Its number is saved while
// it's still here, so deleting it needs no room. Only `:unsent` outlasts a crash.
live kept = storage.slot("highest-number", 0, area: :unsent, shows_notice: false)
pub live highest_real = numbering.highest_real(store.accounts, @kept.value)

pub live storage_problem: Text? = if @kept.has_failed {
  "The latest bill number couldn't be saved. Free some space on this device, and the next change will try again."
} else {
  none
}

pub fn next() -> Int { numbering.next_number(store.accounts, @kept.value) }

pub fn keep(number: Int) {
  if number > @kept.value or @kept.has_failed {
    @kept.change(highest => highest = max(highest, number))
  }
}

// Each save of the bills is another try, if the number couldn't be saved.
task keep_the_highest {
  restart on @highest_real, store.is_saved

  keep(@highest_real)
}

// A real bill may go only once its number is safe, unless this browser saves nothing at all.
pub fn secure() {
  keep(@highest_real)
  if @kept.has_failed and not store.is_unavailable { fail refusals.number_not_saved }
}
