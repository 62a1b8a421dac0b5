// The bar at the top of every screen. A screen's handlers go on the frame, so that its keys work
// wherever the focus is.
import icons { Icon }
import ../state/book
import ./new_bill_button { NewBillButton }
import ./price_field { PriceField }

pub view Frame(children: view(), ...div) {
  <div ...>
    <header class="screen-only">
      <a class="wordmark" href="/"><img src="/icon.svg" alt=""/>"Gold & Rupee Bill"</a>
      <PriceField/>
      <nav>
        <a class="button on-cloth" href="/?show=all">
          <Icon name={icons.book_open}/><span>"All bills"</span>
        </a>
        <NewBillButton label="New bill" class="on-cloth"/>
      </nav>
    </header>
    if book.storage_problem is some(problem) {
      <p class="alert danger screen-only" role="alert">{problem}</p>
    }
    children()
  </div>
}
