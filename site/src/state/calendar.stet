// Today's date where the clerk is, for a page that may be left open overnight.
import locale
import time

pub fn today() -> time.Date { locale.local_date(Clock.now()) else time.date(Clock.now()) }

// Markup can't read the clock, so it goes by this. It's behind for a while after midnight, or after
// the computer wakes, so whatever fills in a form or is saved has to use `today`.
pub var day_on_screen = today()

pub fn catch_up() { @day_on_screen = today() }

task follow_the_clock {
  loop {
    await sleep(30s)
    catch_up()
  }
}
