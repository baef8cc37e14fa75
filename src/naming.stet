// Work is shown under its author's name, so nobody may take another's.
import calls
import unicode
import server/members { Members }
import server/store
import ./roles { Role }
import ./sample
import ./state { UserName }

pub type NameTable = store.Table<Text, UserName>

// Two names are the same if they differ only in case, spacing or characters that don't show.
fn key(name: Str) -> Text {
  shown = unicode.split_where(name, unicode.is_default_ignorable).join("")
  unicode.name_key(unicode.words(shown).join(" "))
}

// These are kept free even before the sample is loaded, since a lead can load it at any time.
pub fn is_in_sample(name: Str) -> Bool { sample.crew.any(member => key(member.1) == key(name)) }

// Anyone can join under any name, so those who are still waiting don't count.
pub fn is_taken(names: NameTable, accounts: Members, name: Str, asker: Str) -> Bool {
  claim result == any id: Text {
    id != asker
      and not is_waiting(accounts, id)
      and names.row(id) is some(theirs)
      and key(theirs) == key(name)
  }

  wanted = key(name)
  names.all().keys().any(id => {
    id != asker and not is_waiting(accounts, id) and names.get(id) is some(it) and key(it) == wanted
  })
}

fn is_waiting(accounts: Members, id: Str) -> Bool { accounts.get(id)?.role == Role.waiting.rank() }

// The name itself if it's free, and otherwise one such as "Ann 2". This is for someone who isn't
// there to be asked for another.
pub fn free_name(names: NameTable, accounts: Members, wanted: UserName, asker: Str) -> UserName {
  claim not is_in_sample(result) and not is_taken(names, accounts, result, asker)
  claim result == wanted or is_in_sample(wanted) or is_taken(names, accounts, wanted, asker)

  var name = wanted, number = 1
  while is_in_sample(name) or is_taken(names, accounts, name, asker) {
    number += 1
    name = "{wanted.first_bytes(90)} {number}"  // That leaves room for the number.
  }

  name
}

pub fn check_not_in_sample(name: Str) {
  if is_in_sample(name) {
    fail calls.invalid("Someone in the sample barn has that name. Add an initial or a nickname.")
  }
}

// A refusal tells the caller who is in the crew, so this is only for those who have been let in.
pub fn check_is_free(names: NameTable, accounts: Members, name: Str, asker: Str) {
  check_not_in_sample(name)
  if is_taken(names, accounts, name, asker) {
    fail calls.invalid("Someone else has that name. Add an initial or a nickname.")
  }
}
