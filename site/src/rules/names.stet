// When two names are the same customer's.
import unicode

// Capitals, a stray space or the hidden marks in pasted text mustn't open a second account for the
// same customer.
pub fn name_key(name: Str) -> Text {
  inked = name.char_list().filter(it => not it.is_space() and not unicode.is_default_ignorable(it))
  unicode.name_key(Text.from_chars(inked))
}
