// The field for the day's price, in the top bar.
import widgets/toasts
import ../entry/typed
import ../forms/parts { FinenessOptions }
import ../state/day_price
import ../wording/figures

fn set_price(text: Str) {
  if text.is_blank() { return day_price.set(none) }
  day_price.set(typed.rate(text, :rate)) catch problem {
    toasts.show("Today's price wasn't changed. {problem.message}", kind: :error)
  }
}

pub view PriceField() {
  <label>
    "Today's price"
    <span class="input">
      <span aria-hidden="true">"₹"</span>
      <input
        aria-label="Today's price"
        inputmode="decimal"
        placeholder={
          day_price.last_known.map(rate => "was {figures.for_field(rate)}") else "not set"
        }
        value={day_price.today.map(rate => figures.for_field(rate)) else ""}
        on.change={set_price(value)}
      />
      <span>"per 10 g"</span>
      <select
        aria-label="Today's fineness"
        value={day_price.fineness}
        on.change={day_price.set_fineness(value)}
      >
        <FinenessOptions/>
      </select>
    </span>
  </label>
}
