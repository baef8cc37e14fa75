// What the server saves. rules.stet says how it may change, and access.stet who may reach it.
part access
part late_screens
part reads
part rules
part writes

import calls
import server/backend { User }
import server/members
import server/saved_state
import server/store
import ../share/allowed
import ../share/barn { Barn }
import ../share/boards { Names, Version, clash_code }
import ../share/changes { Action, Entry }
import ../share/frames { Frame }
import ../share/joints { JointId, Stamp, Step, all_steps }
import ../share/taps { Receipt, Tap }
import ./clashes { Attempt, clashes, news, should_have_seen }
import ./naming
import ./roles { Role }
import ./sample

// A form shows the message that follows each `where`.
pub type UserName = Text
  where not it.is_blank() and it.char_count() <= 100, "Enter a name of up to 100 characters."

// The fields that aren't `pub` can only be reached through reads.stet and writes.stet.
pub type State {
  // By user id. Show these to others, and not email addresses.
  pub names: store.Table<Text, UserName> = store.Table(),

  // The id of the lead who last sent each unused invitation, by the invited person's id. One that
  // was sent before these were saved has no row.
  pub senders: store.Table<Text, Text> = store.Table(),
  barns: store.Table<Text, Barn> = store.Table(),
  frames: store.Table<Text, Frame> = store.Table(),  // By the barn's id.

  // By the barn's id, and the revision of its frame that the entry changed.
  log: store.Table<(Text, Int), Entry> = store.Table(),
  current_barn: Text? = none,  // The id of the barn that's on the board.
}

pub State is store.Tables

pub const database = saved_state.Database<State>.new()

// Users sign in with an email address that they've shown is theirs. Their session is in a cookie.
pub const store_options: saved_state.Options = saved_state.Options {
  members: members.Options {
    token_transport: :cookie,
    names: :confirmed_emails,
    // This lets one lead demote or disable another who has left.
    top_role: Role.lead.rank(),
  },
}
