import test_tabs { open_tab }
import server/scenarios { TestClient, anonymous, becomes_true, checkpoint, start }
import ./account { join_by_form, joined, mailed_code, signed_in }
import ./main { play }
import ./people
import ./reset
import ./roles { Role }

// Returns someone whom the first lead has invited, and their account's id.
pub fn invited(name: Str, role: Role = :carpenter) -> (TestClient, Text) {
  (admin, since) = (signed_in("admin"), checkpoint())
  admin.send(Server.people.invite(name, "{name}@example.com", role))
  anonymous().send(Server.reset.set_password(mailed_code(name, since), "a-password"))
  (signed_in(name), id_of(admin, name))
}

pub fn id_of(staff: TestClient, name: Str) -> Text {
  everyone = staff.send(Server.people.list())
  copy (everyone.first_where(it => it.email == "{name}@example.com") else panic("not listed")).id
}

test "a lead invites another, demotes them, and disables them" with scenarios, test_tabs {
  play(() => {
    (office, since) = (signed_in("admin").open_tab("/account"), checkpoint())
    office.click("Crew")
    office.type("Their name", "ann")
    office.type("Their email", "ann@example.com")
    office.type("Their role", "lead")
    office.click("Invite")
    anonymous().send(Server.reset.set_password(mailed_code("ann", since), "a-password"))

    ann = signed_in("ann")
    expect ann.send(Server.people.list()).size == 2
    office.click("Change ann@example.com")
    office.click("Make carpenter")
    expect ann.send(Server.people.list()) fails e and e.kind is :forbidden
    office.click("Change ann@example.com")
    office.click("Disable")
    expect ann.send(Server.people.list()) fails e and e.kind is :signed_out
  })
}

test "a carpenter can't invite anyone, give a role or disable an account" with scenarios {
  play(() => {
    ((ann, ann_id), (_, bo_id)) = (invited("ann"), invited("bo", :viewer))
    inviting = Server.people.invite("cy", "cy@example.com", :viewer)
    expect ann.send(inviting) fails e and e.kind is :forbidden
    for id in [ann_id, bo_id] {
      expect ann.send(Server.people.set_role(id, :lead)) fails e and e.kind is :forbidden
      expect ann.send(Server.people.set_disabled(id, true)) fails e and e.kind is :forbidden
    }
  })
}

test "a newcomer sees the board once a lead lets them in" with scenarios, test_tabs {
  play(() => {
    newcomer = open_tab("/")
    join_by_form(newcomer, "bo")
    expect newcomer.is_visible("You've joined. Now ask the lead framer to let you in.")
    signed_in("admin").open_tab("/people").click("Let bo@example.com in")
    expect becomes_true(15s, () => newcomer.is_visible("No barn is on the board yet"))
  })
}

test "a lead can disable another, even the first, but not themselves" with scenarios {
  play(() => {
    ((ann, ann_id), first) = (invited("ann", :lead), signed_in("admin"))
    ann.send(Server.people.set_disabled(id_of(ann, "admin"), true))
    expect first.send(Server.people.list()) fails e and e.kind is :signed_out
    expect ann.send(Server.people.set_disabled(ann_id, true)) fails e and e.kind is :forbidden
  })
}

test "a lead can invite someone again, but not a second person by the same name" with scenarios {
  play(() => {
    lead = signed_in("admin")
    for _ in 0..2 {
      lead.send(Server.people.invite("Ann", "ann@example.com", :carpenter))
    }

    expect lead.send(Server.people.invite("ANN", "amy@example.com", :carpenter)) fails e
      and e.message == "Someone else has that name. Add an initial or a nickname."
    expect lead.send(Server.people.list()).size == 2
  })
}

test "a newcomer who joined under a carpenter's name isn't let in under it" with scenarios {
  play(() => {
    (lead, (ann, _)) = (signed_in("admin"), invited("ann"))
    mal = joined("mal", called: "ann")
    lead.send(Server.people.set_role(id_of(lead, "mal"), :carpenter))
    expect [ann, mal].map(who => who.send(Server.account.me()).name) == ["ann", "ann 2"]
  })
}

test "a second ADMIN_EMAIL doesn't add a second Lead framer" with scenarios {
  play(() => {
    start(["ADMIN_EMAIL=other@example.com"])
    expect signed_in("other").send(Server.people.list()).map(it => it.name)
      == ["Lead framer", "Lead framer 2"]
  })
}

test "a stranger can't keep a name from the crew by joining under it" with scenarios {
  play(() => {
    _ = joined("mal", called: "cy")
    expect invited("cy").0.send(Server.account.me()).name == "cy"
  })
}

test "a carpenter keeps their name through a change of role, and can't be sent back to wait"
    with scenarios {
  play(() => {
    (lead, (ann, ann_id), _) = (signed_in("admin"), invited("ann"), joined("mal", called: "ann"))
    lead.send(Server.people.set_role(ann_id, :lead))
    expect ann.send(Server.account.me()).name == "ann"
    expect lead.send(Server.people.set_role(ann_id, :waiting)) fails e and e.kind is :invalid
  })
}

test "newcomers who share the longest name are each let in under their own" with scenarios {
  play(() => {
    lead = signed_in("admin")
    for who in ["cy", "dee", "eve"] {
      _ = joined(who, called: "a".repeat(100))
      lead.send(Server.people.set_role(id_of(lead, who), :viewer))
    }

    expect lead.send(Server.people.list())[1..].map(it => it.name)
      == ["a".repeat(100), "{"a".repeat(90)} 2", "{"a".repeat(90)} 3"]
  })
}
