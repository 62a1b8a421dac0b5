// When two names are the same customer's, and whose account a name stands for.
import unicode
import ./account { Account }

// Capitals, a stray space or the hidden marks in pasted text mustn't open a second account for the
// same customer.
pub fn name_key(name: Str) -> Text {
  inked = name.char_list().filter(it => not it.is_space() and not unicode.is_default_ignorable(it))
  unicode.name_key(Text.from_chars(inked))
}

// Saved or restored accounts may have names that match each other. An exact spelling comes first,
// so that each of those still carries its own balances forward.
pub fn key_for(accounts: Map<Text, Account>, customer: Str) -> Text? {
  for key, account in accounts {
    if account.customer == unicode.trim(customer) { return key }
  }

  wanted = name_key(customer)
  for key, account in accounts {
    if name_key(account.customer) == wanted { return key }
  }

  none
}
