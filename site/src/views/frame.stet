// The bar at the top of every screen. A screen's handlers go on the frame, so that its keys work
// wherever the focus is.
import icons { Icon }
import ../state/book
import ../state/day_price
import ../state/shop
import ./new_bill_dialog { NewBillButton }
import ./price_field { PriceField }

pub view Frame(children: view(), ...div) {
  <div ...>
    <header class="screen-only">
      <a class="wordmark" href="/"><img src="/icon.svg" alt=""/>"Gold & Rupee Bill"</a>
      <PriceField/>
      <nav>
        <a class="button on-cloth" href="/?show=all">
          <Icon name={icons.book_open}/><span>"All bills"</span>
        </a>
        <NewBillButton label="New bill" class="on-cloth"/>
      </nav>
    </header>
    <StorageWarnings/>
    children()
  </div>
}

// These take the place of storage's own notice of a failed save, which stays away once it's
// dismissed, however many more fail.
view StorageWarnings() {
  live problems = [book.storage_problem, day_price.storage_problem, shop.storage_problem]

  <div class="warnings screen-only">
    for i, problem in @problems key i {
      if problem is some(words) { <p class="alert danger" role="alert">{words}</p> }
    }
  </div>
}
