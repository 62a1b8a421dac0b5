// The form for an ornament, and for old gold, which has a melting loss in place of wastage and
// making.
import widgets/combobox
import ../entry/piece_entry { PieceEntry }
import ../entry/typed { Problem }
import ../rules/account { Account }
import ../rules/item { Item }
import ../rules/piece { Piece, weight_of }
import ../rules/purchases { Purchase, purchases_of }
import ../views/figure { Figure }
import ../wording/figures { allowance, grams, rupees }
import ./bought_from_us { BoughtFromUs }
import ./line_dialog { LineDialog, Reading, Target }
import ./parts { Complaint, NumberField, Preview, is_at_fault }
import ./stones { BasisSelect, Stones }

const usual_purities: List<Text> = ["22K", "18K", "14K", "995", "999"]

fn item_of(entry: PieceEntry, is_sold: Bool) -> Item {
  if is_sold { :ornament(entry.ornament()) } else { :old_gold(entry.old_gold()) }
}

pub view PieceForm(target: Target, is_sold: Bool, account: Account, on.close) {
  var entry = PieceEntry.opened(target.saved, account.usual)
  var problem: Problem? = none
  var has_chosen = false
  live reading = Reading.of(() => item_of(@entry, is_sold))
  live offered: List<Purchase> = if is_sold or target.saved is not none {
    []
  } else {
    purchases_of(account)
  }

  fn take_back(piece: Piece) {
    @entry = @entry.taking_back(piece)
    @problem = none
    @has_chosen = true
  }

  <LineDialog
    title={if is_sold { "Ornament" } else { "Old gold or bullion handed in" }}
    target={target}
    reading={@reading}
    problem={edit @problem}
    is_filled_in={@has_chosen}
    on.close={on.close()}
  >
    // It comes before the field that has the focus, so that typing by hand never tabs through it.
    if not @offered.is_empty() {
      <BoughtFromUs purchases={@offered} on.pick={take_back(value)}/>
    }
    <div class="fields">
      <label>"Description" <input autofocus value={edit @entry.name}/></label>
      <NumberField
        label="Gross weight"
        after="g"
        text={edit @entry.gross}
        field={:gross}
        problem={@problem}
      />
      <PurityField text={edit @entry.purity} problem={@problem}/>
    </div>
    <Stones stones={edit @entry.stones} is_sold={is_sold} problem={@problem}/>
    if is_sold {
      <div class="fields wide-fields">
        <NumberField
          label="Wastage"
          after="% of net weight"
          text={edit @entry.wastage}
          field={:wastage}
          problem={@problem}
        />
        <NumberField
          label="Making charge"
          before="₹"
          text={edit @entry.making}
          field={:making}
          problem={@problem}
        >
          <BasisSelect label="Making is charged" unit="net g" basis={edit @entry.making_basis}/>
        </NumberField>
      </div>
    } else {
      <div class="loss">
        <NumberField
          label="Melting loss"
          after="% of pure content"
          text={edit @entry.loss}
          field={:loss}
          problem={@problem}
        />
      </div>
    }
    <Working item={@reading.item()} is_sold={is_sold}/>
  </LineDialog>
}

view PurityField(edit text: Text, problem: Problem?) {
  <div>
    <label>
      "Purity"
      <combobox.Combobox
        aria-label="Purity"
        placeholder="22K, 916 or 91.6"
        no_options=""
        autofocus={is_at_fault(:purity, problem)}
        text={@text}
        options={usual_purities.filter(
          usual => usual.size > @text.size and usual.starts_with(@text)
        )}
        on.input={@text = value}
        on.pick={@text = value}
      >
        view row(usual) { {usual} }
      </combobox.Combobox>
    </label>
    <Complaint field={:purity} problem={problem}/>
  </div>
}

view Working(item: Item?, is_sold: Bool) {
  live piece: Piece? = item?.piece()

  live making: Text? = if item is some(:ornament(ornament)) {
    rupees(ornament.making_charge())
  } else {
    none
  }

  <Preview>
    view gold() {
      <Figure label="Stones taken off" value={@piece.map(it => grams(weight_of(it.stones)))}/>
      <Figure label="Net weight" value={@piece.map(it => "{grams(it.net())} at {it.purity}%")}/>
      if item is some(:ornament(ornament)) and ornament.wastage > 0 {
        <Figure label="Pure content" value={grams(ornament.piece.pure_content())}/>
        <Figure
          label="Wastage at {allowance(ornament.wastage)}%"
          value={grams(ornament.wastage_weight())}
        />
      }
      if item is some(:old_gold(old_gold)) and old_gold.loss > 0 {
        <Figure label="Pure content" value={grams(old_gold.piece.pure_content())}/>
        <Figure
          label="Melting loss at {allowance(old_gold.loss)}%"
          value={grams(-old_gold.loss_weight())}
        />
      }
      <Figure label="Fine gold" value={item.map(it => grams(it.gold().abs()))} is_sum={true}/>
    }
    view money() {
      <Figure label="Stones" value={@piece.map(it => rupees(it.stone_value()))}/>
      if is_sold { <Figure label="Making" value={@making}/> }
      <Figure
        label={if is_sold { "Rupees charged" } else { "Rupees credited" }}
        value={item.map(it => rupees(it.rupees().abs()))}
        is_sum={true}
      />
    }
  </Preview>
}
