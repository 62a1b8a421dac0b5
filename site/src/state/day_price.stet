// The day's price of gold. It's offered as a new conversion's rate, and is no part of any bill.
import json { Json }
import storage
import time
import ../rules/units { Rate }
import ./calendar

data Quote { rate: Rate? = none, day: time.Date? = none }
Quote is Json

live quote = storage.slot("day-price", Quote {}, shows_notice: false)

pub live storage_problem: Text? = if @quote.has_failed {
  "Today's price couldn't be saved, so a reload or another tab won't have it. Free some space on this device, and enter it again."
} else {
  none
}

pub live last_known: Rate? = @quote.value.rate

// Yesterday's price is never offered as today's.
pub live today: Rate? = if @quote.value.day == calendar.today { @last_known } else { none }

pub fn set(rate: Rate?) { @quote.set(Quote { rate, day: calendar.today }) }
