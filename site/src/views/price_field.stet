// The field for the day's price, in the top bar.
import time
import widgets/toasts
import ../entry/typed
import ../forms/parts { FinenessOptions }
import ../state/calendar
import ../state/day_price
import ../wording/figures

// A price that's been typed and not yet entered, which counts for the day on which it was typed.
data Typing { text: Text, day: time.Date }

fn set_price(typing: Typing) {
  if typing.text.is_blank() { return day_price.set(none, typing.day) }
  day_price.set(typed.rate(typing.text, :rate), typing.day) catch problem {
    toasts.show("Today's price wasn't changed. {problem.message}", kind: :error)
  }
}

pub view PriceField() {
  var typing: Typing? = none

  // on.change alone won't do, since it never comes if yesterday's price is typed again.
  fn enter() {
    if @typing.take() is some(finished) { set_price(finished) }
  }

  <label>
    "Today's price"
    <span class="input">
      <span aria-hidden="true">"₹"</span>
      <input
        aria-label="Today's price"
        inputmode="decimal"
        placeholder={
          day_price.last_known.map(rate => "was {figures.for_field(rate)}") else "not set"
        }
        value={@typing?.text else day_price.on_screen.map(rate => figures.for_field(rate)) else ""}
        on.input={@typing = Typing { text: value, day: calendar.today() }}
        on.change={enter()}
        on.keydown.enter={enter()}
        on.blur={enter()}
      />
      <span>"per 10 g"</span>
      <select
        aria-label="Today's fineness"
        value={day_price.fineness}
        on.change={day_price.set_fineness(value)}
      >
        <FinenessOptions/>
      </select>
    </span>
  </label>
}
