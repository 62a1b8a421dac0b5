// Spaces of every width, and the marks that come along unseen when text is copied.
const inkless = " \t\n\u{a0}\u{ad}\u{2003}\u{2009}\u{200b}\u{200c}\u{200d}\u{200e}\u{202a}\u{202c}\u{202f}\u{2060}\u{2068}\u{3000}\u{feff}"

test "nothing that leaves no ink makes a name someone else's" (before: Text, after: Text) {
  for mark in inkless.chars {
    expect name_key("{before}{mark}{after}") == name_key("{before}{after}")
  }
}

test "a letter, a digit or a vowel sign does" {
  expect name_key("Shah{each("a", "2", "&")}") != name_key("Shah")
  expect name_key("शाह") != name_key("शह")
}
