import server/saved_state

// Whether Bo may have this name, in a crew that has an Ann Lee.
fn is_free(name: Str) -> Bool {
  var names: NameTable = store.Table()
  names.insert("ann", "Ann Lee")
  accounts = saved_state.fake_tx("bo", Moment.epoch()).members
  check_is_free(names, accounts, name, "bo") catch _ { return false }
  true
}

fn chars_in(ranges: List<Int>?) -> List<Char> {
  var chars = List<Char>()
  for range in (ranges else never).chunks(2) {
    for code in range[0]..=range[1] { chars.push(Char(code)) }
  }

  chars
}

test "no character that leaves no ink makes a name, or makes one new" {
  inkless = ["Cc", "Zs", "Zl", "Zp"].flat_map(kind => chars_in(unicode.category_ranges(kind)))
    + chars_in(unicode.property_ranges("Default_Ignorable_Code_Point"))
    + ['\u{2800}']
  expect inkless.size > 4000
  for c in inkless {
    expect not is_free("{c}Ann {c}Lee{c}") and not is_free("{c}")
  }
}

test "no other style of the same letters makes a name new" {
  // These are where a is in the full-width alphabet, and in some of the mathematical ones.
  a = each(0xff41, 0x1d41a, 0x1d5ba, 0x1d5ee, 0x1d622, 0x1d68a)
  (name, at) = ("ann lee", each(0, 1, 2, 4, 5, 6))
  expect not is_free("{name[..at]}{Char(a + Int(name[at] - 'a'))}{name[at + 1..]}")
}

test "a name can't set the direction of text" {
  // The three marks act as one letter would, and can't turn a word round.
  for c in chars_in(unicode.property_ranges("Bidi_Control")) {
    expect is_free("{c}eeL nnA") == (c is '\u{61c}' | '\u{200e}' | '\u{200f}')
  }
}

test "real names are free" {
  expect is_free(
    each("Anne Lee", "Ann Lée", "Ann Lee 2", "O'Neil", "李安", "Анна", "דוד", "علی\u{200c}رضا")
  )
}

test "a newcomer whose saved name is barred can still be let in" {
  (names, accounts) = (NameTable(), saved_state.fake_tx("lead", Moment.epoch()).members)
  expect free_name(names, accounts, each("\u{202e}nnA", "\u{3164}"), "bo") == "Newcomer"
  expect free_name(names, accounts, "Ruth Yoder", "bo") == "Ruth Yoder 2"
}
