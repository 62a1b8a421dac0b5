// When two names are the same customer's.
import unicode

// Capitals or a stray space mustn't open a second account for the same customer.
pub fn name_key(name: Str) -> Text { unicode.name_key(name.replace(" ", "")) }
