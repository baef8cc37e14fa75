// Scenes in which a lead leaves while their invitations are still out.
import calls { ExportCall }
import server/scenarios { TestClient, anonymous, checkpoint }
import ./account { mailed_code, signed_in }
import ./main { play }
import ./people { id_of, invited }
import ./reset
import ./roles { Role }

with scenarios

// Returns the code in their link.
fn invite(sender: TestClient, name: Str, role: Role = :carpenter) -> Text {
  since = checkpoint()
  sender.send(Server.people.invite(name, "{name}@example.com", role))
  mailed_code(name, since)
}

fn gets_in(code: Str) -> Bool {
  anonymous().send(Server.reset.set_password(code, "a-password")) catch error {
    expect error.code == "bad-link"
    return false
  }

  true
}

fn crew_names(lead: TestClient) -> List<Text> { lead.send(Server.people.list()).map(it => it.name) }

type Leaving = disabled | demoted

fn dismiss(id: Str, leaving: Leaving) -> ExportCall<()> {
  match leaving {
    :disabled => Server.people.set_disabled(id, true)
    :demoted => Server.people.set_role(id, :carpenter)
  }
}

test "a lead's unused invitations leave with them, and don't come back" {
  play(() => {
    (first, (cy, cy_id)) = (signed_in("admin"), invited("cy", :lead))
    ended = [invite(cy, "spare", :lead), invite(cy, "eve"), invite(cy, "flo")]
    expect gets_in(invite(cy, "dee"))
    sent_again = invite(first, "flo")

    first.send(dismiss(cy_id, each(:disabled, :demoted)))
    if each(false, true) {
      first.send(Server.people.set_disabled(cy_id, false))
      first.send(Server.people.set_role(cy_id, :lead))
    }

    for code in ended { expect not gets_in(code) }
    expect crew_names(first) == ["Lead framer", "cy", "flo", "dee"]
    expect signed_in("dee").send(Server.account.me()).may_work and gets_in(sent_again)

    // As after a withdrawal, the name and the address are free.
    expect gets_in(invite(first, "eve"))
  })
}
