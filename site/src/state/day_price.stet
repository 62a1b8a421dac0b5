// The day's price of gold. It's offered as a new conversion's rate, and is no part of any bill.
import json { Json }
import storage
import time
import ../rules/units { Fineness, Rate }
import ./calendar

data Quote { rate: Rate? = none, day: time.Date? = none, fineness: Fineness = :pure }
Quote is Json

live quote = storage.slot("day-price", Quote {}, shows_notice: false)

pub live storage_problem: Text? = if @quote.has_failed {
  "Today's price couldn't be saved, so a reload or another tab won't have it. Free some space on this device, and enter it again."
} else {
  none
}

pub live last_known: Rate? = @quote.value.rate

// Yesterday's price is never offered as today's.
fn Quote.rate_on(self, day: time.Date) -> Rate? {
  if @day == day { @rate } else { none }
}

pub fn today() -> Rate? { @quote.value.rate_on(calendar.today()) }
pub live on_screen: Rate? = @quote.value.rate_on(calendar.day_on_screen)

// The bazaar goes on quoting for the same gold, so this doesn't lapse.
pub live fineness = @quote.value.fineness

pub fn set(rate: Rate?, typed_on: time.Date) {
  // Just after midnight the screen still goes by yesterday, and would hide a price for the new day.
  calendar.catch_up()
  @quote.set(Quote { ..@quote.value, rate, day: typed_on })
}

// The day is left alone, so this never brings back a price that has lapsed.
pub fn set_fineness(chosen: Fineness) { @quote.set(Quote { ..@quote.value, fineness: chosen }) }
