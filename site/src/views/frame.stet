// The bar at the top of every screen.
import ../state/book

pub view Frame(children: view()) {
  <header class="screen-only">
    <a class="wordmark" href="/"><img src="/icon.svg" alt=""/>"Gold & Rupee Bill"</a>
  </header>
  if book.storage_problem is some(problem) {
    <p class="alert danger screen-only" role="alert">{problem}</p>
  }
  children()
}
