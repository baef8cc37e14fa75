// Scenes in which a lead leaves while their invitations are still out.
import calls { ExportCall }
import tasks
import server/members
import server/password_reset
import server/saved_state
import server/scenarios { TestClient, anonymous, checkpoint, kill, start, wait }
import ./account { mailed_code, signed_in }
import ./main { play, play_after }
import ./people { id_of, invited }
import ./reset
import ./roles { Role }
import ./state { database }

with scenarios

// Returns the code in their link.
fn invite(sender: TestClient, name: Str, role: Role = :carpenter) -> Text {
  since = checkpoint()
  sender.send(Server.people.invite(name, "{name}@example.com", role))
  mailed_code(name, since)
}

fn gets_in(code: Str) -> Bool {
  anonymous().send(Server.reset.set_password(code, "a-password")) catch error {
    expect error.code == "bad-link"
    return false
  }

  true
}

fn crew_names(lead: TestClient) -> List<Text> { lead.send(Server.people.list()).map(it => it.name) }

type Leaving = disabled | demoted

fn dismiss(id: Str, leaving: Leaving) -> ExportCall<()> {
  match leaving {
    :disabled => Server.people.set_disabled(id, true)
    :demoted => Server.people.set_role(id, :carpenter)
  }
}

test "a lead's unused invitations leave with them, and don't come back" {
  play(() => {
    (first, (cy, cy_id)) = (signed_in("admin"), invited("cy", :lead))
    ended = [invite(cy, "spare", :lead), invite(cy, "eve"), invite(cy, "flo")]
    expect gets_in(invite(cy, "dee"))
    sent_again = invite(first, "flo")

    first.send(dismiss(cy_id, each(:disabled, :demoted)))
    if each(false, true) {
      first.send(Server.people.set_disabled(cy_id, false))
      first.send(Server.people.set_role(cy_id, :lead))
    }

    for code in ended { expect not gets_in(code) }
    expect crew_names(first) == ["Lead framer", "cy", "flo", "dee"]
    expect signed_in("dee").send(Server.account.me()).may_work and gets_in(sent_again)

    // As after a withdrawal, the name and the address are free.
    expect gets_in(invite(first, "eve"))
  })
}

test "a link isn't kept by asking for it afresh, or by being disabled for a while" {
  play(() => {
    (first, (cy, cy_id)) = (signed_in("admin"), invited("cy", :lead))
    for name in ["spare", "parked"] { _ = invite(cy, name, :lead) }
    cy.send(Server.people.set_disabled(id_of(cy, "parked"), true))
    wait(11m)
    since = checkpoint()
    anonymous().send(Server.reset.send_link("spare@example.com"))
    fresh = mailed_code("spare", since)

    first.send(dismiss(cy_id, :disabled))
    expect not gets_in(fresh) and crew_names(first) == ["Lead framer", "cy"]
  })
}

test "a dismissal that's refused ends no invitation" {
  play(() => {
    (cy, cy_id) = invited("cy", :lead)
    code = invite(cy, "eve")
    expect cy.send(dismiss(cy_id, each(:disabled, :demoted))) fails e and e.kind is :forbidden
    expect gets_in(code)
  })
}

test "a lead who invites as they're dismissed leaves no invitation, and a guest is in or out" {
  play(() => {
    (first, (cy, cy_id)) = (signed_in("admin"), invited("cy", :lead))
    racing = [
      cy.new_call(Server.people.invite("spare", "spare@example.com", :lead)),
      anonymous().new_call(Server.reset.set_password(invite(cy, "eve"), "a-password")),
      first.new_call(dismiss(cy_id, each(:disabled, :demoted))),
    ]

    simulate(only: [], () => {
      statuses = tasks.map_index(3, i => racing[i].send().status())
      expect statuses[0] is 200 | 401 | 403 and statuses[1] is 200 | 400 and statuses[2] == 200
      accepted: List<Text> = if statuses[1] == 200 { ["eve"] } else { [] }
      expect crew_names(first)[2..] == accepted
    })
  })
}

// Saves a lead and their invitation to Old, as the releases that kept no senders did.
fn save_old_invitation() {
  with saved_state.Store = database.open(state.store_options) {
    members.add_admin_from_env_with(
      "ADMIN_EMAIL",
      "ADMIN_PASSWORD",
      database,
      Role.lead.rank(),
      (draft, lead) => {
        guest = password_reset.invite(edit draft.tx, "old@example.com", members.as_self(), database)
        draft.state.names.insert(lead.id, "Lead framer")
        draft.state.names.insert(guest.id, "old")
      },
    )
  }
}

test "an invitation with no known sender ends when any lead leaves, and only then" {
  play_after(
    () => save_old_invitation() catch _ { panic("the old data wasn't saved") },
    () => {
      code = mailed_code("old", scenarios.Checkpoint {})
      (first, (_, cy_id), (_, ann_id)) = (signed_in("admin"), invited("cy", :lead), invited("ann"))
      (newer, _) = (invite(first, "eve"), invite(first, "flo", :lead))
      kill()
      start([])

      leaving = each(Leaving.disabled, Leaving.demoted)
      for id in [ann_id, id_of(first, "flo")] { first.send(dismiss(id, leaving)) }
      expect crew_names(first).has("old")
      first.send(dismiss(cy_id, leaving))
      expect not crew_names(first).has("old") and not gets_in(code) and gets_in(newer)
    },
  )
}

// ## Generated comings and goings, beside a plain model

// Cy and Dee begin as leads. The first lead makes the changes to their accounts.
type Sender = admin | cy | dee
type Guest = eve | flo | gus
type CrewRole = Role where it is not :waiting

type Event =
  | invite(Sender, Guest, CrewRole)
  | accept(Guest)
  | withdraw(Guest)
  | set_role(Sender, CrewRole)
  | set_disabled(Sender, Bool)

type Events = List<Event> where it.size <= 12

data Model {
  demoted: Set<Sender> = Set(),
  disabled: Set<Sender> = Set(),
  unused: Map<Guest, Sender> = Map(),
  accepted: Set<Guest> = Set(),
  codes: Map<Guest, Text> = Map(),  // The newest that each was sent, which may have ended.
}

// Makes it happen on the server and in the model, unless it's one that would be refused.
fn Model.follow(edit self, first: TestClient, event: Event) {
  match event {
    :invite(sender, guest, role) => {
      if @demoted.has(sender) or @disabled.has(sender) or @accepted.has(guest) { return }
      @codes[guest] = invite(signed_in(sender.name), guest.name, role)
      @unused[guest] = sender
    }
    :accept(guest) => {
      is_open = @unused.swap_remove(guest) is not none
      expect gets_in(@codes.get(guest) else never) == is_open
      if is_open { @accepted.add(guest) }
    }
    :withdraw(guest) => if @unused.swap_remove(guest) is not none {
      first.send(Server.people.withdraw(id_of(first, guest.name)))
    }
    :set_role(:admin, _) | :set_disabled(:admin, _) => {}
    :set_role(sender, role) => {
      first.send(Server.people.set_role(id_of(first, sender.name), role))
      if role is :lead { _ = @demoted.swap_remove(sender) } else { @demoted.add(sender) }
    }
    :set_disabled(sender, is_disabled) => {
      first.send(Server.people.set_disabled(id_of(first, sender.name), is_disabled))
      if is_disabled { @disabled.add(sender) } else { _ = @disabled.swap_remove(sender) }
    }
  }

  @unused.retain((_, sender) => not @demoted.has(sender) and not @disabled.has(sender))
}

test "a link works just if its last sender has been a lead ever since" (events: Events) {
  set_time_limit(5m)
  play(() => {
    (first, _, _) = (signed_in("admin"), invited("cy", :lead), invited("dee", :lead))
    opening: List<Event> = [
      :invite(:cy, :eve, :lead), :invite(:dee, :flo, :viewer), :invite(:admin, :gus, :carpenter),
    ]

    var model = Model {}
    for event in opening + events + Guest.all.map(guest => Event.accept(guest)) {
      model.follow(first, event)
      listed = crew_names(first)
      for guest in Guest.all {
        expect listed.has(guest.name) == (model.unused.has(guest) or model.accepted.has(guest))
      }
    }
  })
}
