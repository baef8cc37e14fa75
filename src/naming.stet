// Work is shown under its author's name, so nobody may take another's.
import calls
import unicode
import server/store
import ./sample
import ./state { UserName }

// Two names are the same if they differ only in case, spacing or characters that don't show.
fn key(name: Str) -> Text {
  shown = unicode.split_where(name, unicode.is_default_ignorable).join("")
  unicode.name_key(unicode.words(shown).join(" "))
}

// These are kept free even before the sample is loaded, since a lead can load it at any time.
pub fn is_in_sample(name: Str) -> Bool { sample.crew.any(member => key(member.1) == key(name)) }

pub fn is_taken(names: store.Table<Text, UserName>, name: Str, asker: Str) -> Bool {
  claim result == any id: Text {
    id != asker and names.row(id) is some(theirs) and key(theirs) == key(name)
  }

  wanted = key(name)
  names.all().keys().any(id => id != asker and names.get(id) is some(it) and key(it) == wanted)
}

pub fn check_not_in_sample(name: Str) {
  if is_in_sample(name) {
    fail calls.invalid("Someone in the sample barn has that name. Add an initial or a nickname.")
  }
}

// A refusal tells the caller who is in the crew, so this is only for those who have been let in.
pub fn check_is_free(names: store.Table<Text, UserName>, name: Str, asker: Str) {
  check_not_in_sample(name)
  if is_taken(names, name, asker) {
    fail calls.invalid("Someone else has that name. Add an initial or a nickname.")
  }
}
