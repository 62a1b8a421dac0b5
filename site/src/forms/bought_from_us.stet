// The field in which one of the customer's own ornaments is chosen, to be taken back as old gold.
import text_search
import widgets/combobox
import ../rules/piece { Piece }
import ../rules/purchases { Purchase }
import ../wording/figures { grams }

pub view BoughtFromUs(purchases: [Purchase], on.pick: Piece) {
  var search = ""
  live matches = purchases.filter(it => text_search.contains(it.piece.name, @search.trim()))

  <label>
    "Bought from us"
    <combobox.Combobox
      aria-label="Bought from us"
      placeholder="Optional: choose a piece to fill in the form"
      mode={:auto_highlight}
      text={@search}
      options={@matches}
      on.input={@search = value}
      on.pick={
        @search = ""
        on.pick(value.piece)
      }
    >
      view row(purchase) {
        <span class="name">{purchase.piece.name}</span>
        <small class="muted">" {grams(purchase.piece.gross)} · bill {purchase.bill}"</small>
      }
    </combobox.Combobox>
  </label>
}
