// Today's date where the clerk is, for a page that may be left open overnight.
import locale
import time

pub var today = date_now()

fn date_now() -> time.Date { locale.local_date(Clock.now()) else time.date(Clock.now()) }

task follow_the_clock {
  loop {
    await sleep(30s)
    @today = date_now()
  }
}
