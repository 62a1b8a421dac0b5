// The form that converts a portion of the outstanding gold to rupees, at an agreed rate.
import ../entry/conversion_entry { ConversionEntry, Measure }
import ../entry/typed { Problem }
import ../rules/bill { Balance }
import ../rules/units { Grams }
import ../state/day_price
import ../wording/figures
import ./line_dialog { BeforeAndAfter, LineDialog, Reading, Target }
import ./parts { FinenessOptions, NumberField }

// `rest` is the bill's balance without this line.
pub view ConversionForm(target: Target, rest: Balance, on.close) {
  var entry = ConversionEntry.opened(target.saved, day_price.today(), day_price.fineness)
  var problem: Problem? = none
  live reading = Reading.of(() => :conversion(@entry.conversion(rest.gold)))

  fn choose(fine: Grams) {
    (@entry.portion, @entry.measure, @problem) = ("{fine}", :grams, none)
  }

  <LineDialog
    title="Convert gold to rupees"
    target={target}
    reading={@reading}
    problem={edit @problem}
    on.close={on.close()}
  >
    <p class="muted">
      if rest.gold < 0 {
        "The shop owes this gold, so its price is credited to the customer. "
      }
      "The portion keeps the rate that you agree here, whatever the day's price does."
    </p>
    <div class="fields wide-fields">
      <NumberField
        label="Fine gold to convert"
        text={edit @entry.portion}
        field={:fine}
        problem={@problem}
      >
        <select aria-label="Measured in" value={edit @entry.measure}>
          for measure in Measure.all { <option value={measure.name}>{measure.label}</option> }
        </select>
      </NumberField>
      <NumberField
        label="Agreed rate"
        before="₹"
        after="per 10 g"
        text={edit @entry.rate}
        field={:rate}
        problem={@problem}
      >
        <select aria-label="Rate's fineness" value={edit @entry.fineness}>
          <FinenessOptions/>
        </select>
      </NumberField>
    </div>
    if rest.gold != 0 {
      all = rest.gold.abs()
      <div class="row">
        <button type="button" class="small" on.click={choose(all.div(4, :down))}>
          "A quarter"
        </button>
        <button type="button" class="small" on.click={choose(all.div(2, :down))}>"Half"</button>
        <button type="button" class="small" on.click={choose(all)}>
          "All {figures.grams(all)}"
        </button>
      </div>
    }
    <BeforeAndAfter rest={rest} item={@reading.item()}/>
  </LineDialog>
}
