// The rows in which a piece's stones are entered.
import icons { Icon }
import ../entry/piece_entry { StoneEntry, Unit }
import ../entry/typed { Problem }
import ../rules/piece { Basis }
import ./parts { NumberField }

// A new row starts in the `usual_unit`.
pub view Stones(edit stones: List<StoneEntry>, usual_unit: Unit, hint: Str, problem: Problem?) {
  fn add() {
    id = (@stones.last()?.id else 0) + 1
    @stones.push(StoneEntry { id, unit: usual_unit })
    Window.focus("stone-{id}")
  }

  <div class="stones" role="group" aria-label="Stones" tabindex="-1">
    for i, stone in @stones {
      <StoneRow
        number={i + 1}
        stone={edit @stones[i]}
        problem={problem}
        on.remove={@stones.retain(other => other.id != stone.id)}
      />
    }
    <div class="row">
      <button type="button" class="small" on.click={add()}>
        <Icon name={icons.gem}/>"Add stones"
      </button>
      <small class="muted">{hint}</small>
    </div>
  </div>
}

view StoneRow(number: Int, edit stone: StoneEntry, problem: Problem?, on.remove) {
  <div class="stone">
    <div class="fields">
      <label>"Stone {number}" <input id="stone-{@stone.id}" value={edit @stone.name}/></label>
      <NumberField
        label="Stone {number} weight"
        text={edit @stone.weight}
        field={:stone_weight(@stone.id)}
        problem={problem}
      >
        <select aria-label="Stone {number} unit" value={edit @stone.unit}>
          for unit in Unit.all { <option value={unit.name}>{unit.symbol}</option> }
        </select>
      </NumberField>
      <NumberField
        label="Stone {number} price"
        before="₹"
        text={edit @stone.price}
        field={:stone_price(@stone.id)}
        problem={problem}
      >
        <BasisSelect
          label="Stone {number} is priced"
          unit={@stone.unit.symbol}
          basis={edit @stone.basis}
        />
      </NumberField>
    </div>
    <button
      type="button"
      class="ghost icon"
      aria-label="Remove stone {number}"
      on.click={on.remove()}
    >
      <Icon name={icons.x}/>
    </button>
  </div>
}

pub view BasisSelect(label: Str, unit: Str, edit basis: Basis) {
  <select aria-label={label} value={edit @basis}>
    <option value="by_weight">"per {unit}"</option>
    <option value="lump_sum">"in all"</option>
  </select>
}
