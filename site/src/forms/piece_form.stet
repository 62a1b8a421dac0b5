// The forms for an ornament and for old gold. All that differs between them is in the first two
// views, and the rest is what they share.
import widgets/combobox
import ../entry/piece_entry { PieceEntry }
import ../entry/typed { Problem }
import ../rules/account { Account }
import ../rules/item { Item }
import ../rules/piece { Ornament, Piece, weight_of }
import ../rules/purchases { Purchase, purchases_of }
import ../views/figure { Figure }
import ../wording/figures { allowance, grams, rupees }
import ./bought_from_us { BoughtFromUs }
import ./line_dialog { LineDialog, Reading, Target }
import ./parts { Complaint, NumberField, Preview, is_at_fault }
import ./stones { BasisSelect, Stones }

const usual_purities: List<Text> = ["22K", "18K", "14K", "995", "999"]

pub view OrnamentForm(target: Target, account: Account, on.close) {
  var entry = PieceEntry.opened(target.saved, account.usual)
  var problem: Problem? = none
  live reading = Reading.of(() => :ornament(@entry.ornament()))
  live ornament: Ornament? = if @reading is :ready(:ornament(ready)) { ready } else { none }

  <LineDialog
    title="Ornament"
    target={target}
    reading={@reading}
    problem={edit @problem}
    on.close={on.close()}
  >
    <PieceFields entry={edit @entry} problem={@problem}/>
    <Stones
      stones={edit @entry.stones}
      usual_unit={:carats}
      hint="Stones come off the weight, and are charged in rupees."
      problem={@problem}
    />
    <div class="fields wide-fields">
      <NumberField
        label="Wastage"
        after="% of net weight"
        text={edit @entry.wastage}
        field={:wastage}
        problem={@problem}
      />
      <NumberField
        label="Making charge"
        before="₹"
        text={edit @entry.making}
        field={:making}
        problem={@problem}
      >
        <BasisSelect label="Making is charged" unit="net g" basis={edit @entry.making_basis}/>
      </NumberField>
    </div>
    <Working item={@reading.item()} rupees_label="Rupees charged">
      view gold_terms() {
        if @ornament is some(sold) and sold.wastage > 0 {
          <Figure label="Pure content" value={grams(sold.piece.pure_content())}/>
          <Figure
            label="Wastage at {allowance(sold.wastage)}%"
            value={grams(sold.wastage_weight())}
          />
        }
      }
      view rupee_terms() {
        <Figure label="Making" value={@ornament.map(sold => rupees(sold.making_charge()))}/>
      }
    </Working>
  </LineDialog>
}

pub view OldGoldForm(target: Target, account: Account, on.close) {
  var entry = PieceEntry.opened(target.saved, account.usual)
  var problem: Problem? = none
  var has_chosen = false
  live reading = Reading.of(() => :old_gold(@entry.old_gold()))
  live offered: List<Purchase> = if target.saved is none { purchases_of(account) } else { [] }

  fn take_back(piece: Piece) {
    @entry = @entry.taking_back(piece)
    @problem = none
    @has_chosen = true
  }

  <LineDialog
    title="Old gold or bullion handed in"
    target={target}
    reading={@reading}
    problem={edit @problem}
    is_filled_in={@has_chosen}
    on.close={on.close()}
  >
    // It comes before the field that has the focus, so that typing by hand never tabs through it.
    if not @offered.is_empty() {
      <BoughtFromUs purchases={@offered} on.pick={take_back(value)}/>
    }
    <PieceFields entry={edit @entry} problem={@problem}/>
    <Stones
      stones={edit @entry.stones}
      usual_unit={:grams}
      hint="Lac and thread go here too. Any price is credited in rupees."
      problem={@problem}
    />
    <div class="loss">
      <NumberField
        label="Melting loss"
        after="% of pure content"
        text={edit @entry.loss}
        field={:loss}
        problem={@problem}
      />
    </div>
    <Working item={@reading.item()} rupees_label="Rupees credited">
      view gold_terms() {
        if @reading is :ready(:old_gold(given)) and given.loss > 0 {
          <Figure label="Pure content" value={grams(given.piece.pure_content())}/>
          <Figure
            label="Melting loss at {allowance(given.loss)}%"
            value={grams(-given.loss_weight())}
          />
        }
      }
    </Working>
  </LineDialog>
}

view PieceFields(edit entry: PieceEntry, problem: Problem?) {
  <div class="fields">
    <label>"Description" <input autofocus value={edit @entry.name}/></label>
    <NumberField
      label="Gross weight"
      after="g"
      text={edit @entry.gross}
      field={:gross}
      problem={problem}
    />
    <PurityField text={edit @entry.purity} problem={problem}/>
  </div>
}

view PurityField(edit text: Text, problem: Problem?) {
  <div>
    <label>
      "Purity"
      <combobox.Combobox
        aria-label="Purity"
        placeholder="22K, 916 or 91.6"
        no_options=""
        autofocus={is_at_fault(:purity, problem)}
        text={@text}
        options={usual_purities.filter(
          usual => usual.size > @text.size and usual.starts_with(@text)
        )}
        on.input={@text = value}
        on.pick={@text = value}
      >
        view row(usual) { {usual} }
      </combobox.Combobox>
    </label>
    <Complaint field={:purity} problem={problem}/>
  </div>
}

// How the piece comes to its gold and its rupees. Each form adds rows for its own terms.
view Working(item: Item?, rupees_label: Str, gold_terms: view(), rupee_terms: view()) {
  live piece: Piece? = item?.piece()

  <Preview>
    view gold() {
      <Figure label="Stones taken off" value={@piece.map(it => grams(weight_of(it.stones)))}/>
      <Figure label="Net weight" value={@piece.map(it => "{grams(it.net())} at {it.purity}%")}/>
      gold_terms()
      <Figure label="Fine gold" value={item.map(it => grams(it.gold().abs()))} is_sum={true}/>
    }
    view money() {
      <Figure label="Stones" value={@piece.map(it => rupees(it.stone_value()))}/>
      rupee_terms()
      <Figure label={rupees_label} value={item.map(it => rupees(it.rupees().abs()))} is_sum={true}/>
    }
  </Preview>
}
