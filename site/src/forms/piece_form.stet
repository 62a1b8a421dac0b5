// The form for an ornament, and for old gold, which is the same without a making charge.
import icons { Icon }
import widgets/combobox
import ../entry/piece_entry { PieceEntry, StoneEntry, Unit }
import ../entry/typed { Problem }
import ../rules/item { Item }
import ../rules/piece { Basis, Piece, weight_of }
import ../views/figure { Figure }
import ../wording/figures { grams, rupees }
import ./line_dialog { LineDialog, Reading, Target }
import ./parts { Complaint, NumberField, Preview }

const usual_purities: List<Text> = ["22K", "18K", "14K", "995", "999"]

fn entry_for(saved: Item?) -> PieceEntry {
  match saved {
    some(:ornament(ornament)) => PieceEntry.from_ornament(ornament)
    some(:old_gold(piece)) => PieceEntry.from_piece(piece)
    else => PieceEntry {}
  }
}

fn reading_of(entry: PieceEntry, is_sold: Bool) -> Reading {
  {
    Reading.ready(
      if is_sold { :ornament(entry.ornament()) } else { :old_gold(entry.piece("Old gold")) }
    )
  } catch problem {
    :unready(problem)
  }
}

pub view PieceForm(target: Target, is_sold: Bool, on.close) {
  var entry = entry_for(target.saved)
  var problem: Problem? = none
  live reading = reading_of(@entry, is_sold)

  <LineDialog
    title={if is_sold { "Ornament" } else { "Old gold or bullion handed in" }}
    target={target}
    reading={@reading}
    problem={edit @problem}
    on.close={on.close()}
  >
    <div class="fields">
      <label>"Description" <input autofocus value={edit @entry.name}/></label>
      <NumberField
        label="Gross weight"
        after="g"
        text={edit @entry.gross}
        field={:gross}
        problem={@problem}
      />
      <PurityField text={edit @entry.purity} problem={@problem}/>
    </div>
    <Stones stones={edit @entry.stones} is_sold={is_sold} problem={@problem}/>
    if is_sold {
      <div class="making">
        <NumberField
          label="Making charge"
          before="₹"
          text={edit @entry.making}
          field={:making}
          problem={@problem}
        >
          <BasisSelect label="Making is charged" unit="net g" basis={edit @entry.making_basis}/>
        </NumberField>
      </div>
    }
    <Working item={@reading.item()} is_sold={is_sold}/>
  </LineDialog>
}

view PurityField(edit text: Text, problem: Problem?) {
  <div>
    <label>
      "Purity"
      <combobox.Combobox
        aria-label="Purity"
        placeholder="22K, 916 or 91.6"
        autofocus={problem is some(found) and found.field is some(:purity)}
        text={@text}
        options={usual_purities.filter(
          usual => usual.size > @text.size and usual.starts_with(@text)
        )}
        on.input={@text = value}
        on.pick={@text = value}
      >
        view row(usual) { {usual} }
      </combobox.Combobox>
    </label>
    <Complaint field={:purity} problem={problem}/>
  </div>
}

view Stones(edit stones: List<StoneEntry>, is_sold: Bool, problem: Problem?) {
  fn add() {
    id = (@stones.last()?.id else 0) + 1
    @stones.push(StoneEntry { id, unit: if is_sold { :carats } else { :grams } })
    Window.focus("stone-{id}")
  }

  <div class="stones" role="group" aria-label="Stones" tabindex="-1">
    for i, stone in @stones {
      <StoneRow
        number={i + 1}
        stone={edit @stones[i]}
        problem={problem}
        on.remove={@stones.retain(other => other.id != stone.id)}
      />
    }
    <div class="row">
      <button type="button" class="small" on.click={add()}>
        <Icon name={icons.gem}/>"Add stones"
      </button>
      <small class="muted">
        if is_sold {
          "Stones come off the weight, and are charged in rupees."
        } else {
          "Lac and thread go here too. Any price is credited in rupees."
        }
      </small>
    </div>
  </div>
}

view StoneRow(number: Int, edit stone: StoneEntry, problem: Problem?, on.remove) {
  <div class="stone">
    <div class="fields">
      <label>"Stone {number}" <input id="stone-{@stone.id}" value={edit @stone.name}/></label>
      <NumberField
        label="Stone {number} weight"
        text={edit @stone.weight}
        field={:stone_weight(@stone.id)}
        problem={problem}
      >
        <select aria-label="Stone {number} unit" value={edit @stone.unit}>
          for unit in Unit.all { <option value={unit.name}>{unit.symbol}</option> }
        </select>
      </NumberField>
      <NumberField
        label="Stone {number} price"
        before="₹"
        text={edit @stone.price}
        field={:stone_price(@stone.id)}
        problem={problem}
      >
        <BasisSelect
          label="Stone {number} is priced"
          unit={@stone.unit.symbol}
          basis={edit @stone.basis}
        />
      </NumberField>
    </div>
    <button
      type="button"
      class="ghost icon"
      aria-label="Remove stone {number}"
      on.click={on.remove()}
    >
      <Icon name={icons.x}/>
    </button>
  </div>
}

view BasisSelect(label: Str, unit: Str, edit basis: Basis) {
  <select aria-label={label} value={edit @basis}>
    <option value="by_weight">"per {unit}"</option>
    <option value="lump_sum">"in all"</option>
  </select>
}

view Working(item: Item?, is_sold: Bool) {
  live piece: Piece? = match item {
    some(:ornament(ornament)) => ornament.piece
    some(:old_gold(old_piece)) => old_piece
    else => none
  }

  live making: Text? = if item is some(:ornament(ornament)) {
    rupees(ornament.making_charge())
  } else {
    none
  }

  <Preview>
    view gold() {
      <Figure label="Stones taken off" value={@piece.map(it => grams(weight_of(it.stones)))}/>
      <Figure label="Net weight" value={@piece.map(it => "{grams(it.net())} at {it.purity}%")}/>
      <Figure label="Fine gold" value={@piece.map(it => grams(it.fine()))} is_sum={true}/>
    }
    view money() {
      <Figure label="Stones" value={@piece.map(it => rupees(it.stone_value()))}/>
      if is_sold { <Figure label="Making" value={@making}/> }
      <Figure
        label={if is_sold { "Rupees charged" } else { "Rupees credited" }}
        value={item.map(it => rupees(it.rupees().abs()))}
        is_sum={true}
      />
    }
  </Preview>
}
