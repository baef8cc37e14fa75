// Work is shown under its author's name, so nobody may take another's.
import calls
import unicode
import server/members { Members }
import server/store
import ./roles { Role }
import ./sample
import ./state { UserName }

pub type NameTable = store.Table<Text, UserName>

const braille_blank = "\u{2800}"  // It's drawn as a space, though Unicode calls it a symbol.

// Two names are the same if they differ only in case, spacing, the style of their letters or
// characters that don't show.
fn key(name: Str) -> Text {
  shown = unicode.split_where(unicode.nfkc(name), unicode.is_default_ignorable).join("")
  unicode.name_key(unicode.words(shown.replace(braille_blank, " ")).join(" "))
}

// Whether a name shows, and shows as it's spelled.
fn is_legible(name: Str) -> Bool {
  for c in name.chars {
    sets_direction = c is '\u{202a}'..='\u{202e}' | '\u{2066}'..='\u{2069}'
    if sets_direction or unicode.category(c) is :control { return false }
  }

  not key(name).is_empty()
}

// These are kept free even before the sample is loaded, since a lead can load it at any time.
fn is_in_sample(name: Str) -> Bool { sample.crew.any(member => key(member.1) == key(name)) }

// Whether it's a name that nobody may have.
pub fn is_barred(name: Str) -> Bool { is_in_sample(name) or not is_legible(name) }

// Anyone can join under any name, so those who are still waiting don't count.
pub fn is_taken(names: NameTable, accounts: Members, name: Str, asker: Str) -> Bool {
  claim result == any id: Text {
    id != asker
      and accounts.get(id)?.role != 0
      and names.row(id) is some(theirs)
      and key(theirs) == key(name)
  }

  wanted = key(name)
  names.all().keys().any(id => {
    id != asker and not is_waiting(accounts, id) and names.get(id) is some(it) and key(it) == wanted
  })
}

fn is_waiting(accounts: Members, id: Str) -> Bool { accounts.get(id)?.role == Role.waiting.rank() }

// The name itself if it's free, and otherwise one such as "Ann 2". This is for someone who isn't
// there to be asked for another.
pub fn free_name(names: NameTable, accounts: Members, wanted: UserName, asker: Str) -> UserName {
  claim not is_barred(result) and not is_taken(names, accounts, result, asker)
  claim result == wanted or is_barred(wanted) or is_taken(names, accounts, wanted, asker)

  stem: UserName = if is_legible(wanted) { wanted } else { "Newcomer" }
  var name = stem, number = 1
  while is_barred(name) or is_taken(names, accounts, name, asker) {
    number += 1
    name = "{stem.first_bytes(90)} {number}"  // That leaves room for the number.
  }

  name
}

pub fn check_not_barred(name: Str) {
  if not is_legible(name) {
    fail calls.invalid("That name has hidden characters. Type it afresh.")
  }

  if is_in_sample(name) {
    fail calls.invalid("Someone in the sample barn has that name. Add an initial or a nickname.")
  }
}

// A refusal tells the caller who is in the crew, so this is only for those who have been let in.
pub fn check_is_free(names: NameTable, accounts: Members, name: Str, asker: Str) {
  check_not_barred(name)
  if is_taken(names, accounts, name, asker) {
    fail calls.invalid("Someone else has that name. Add an initial or a nickname.")
  }
}
