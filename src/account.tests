// Scenes get their users from `joined`, `signed_in` and `join_by_form`, and from people.tests.
import tasks
import test_tabs { BrowserTab, open_tab }
import server/scenarios {
  Checkpoint, Reply, TestClient, anonymous, as_user, becomes_true, checkpoint, last_as_reply,
}
import ./barns
import ./main { play }
import ./people { invited }

// `Server.FILE.NAME(…)` makes the call that the page would. A client's `send` sends it and returns
// the result, or fails as it would on the page. `post_call` returns the whole reply.
pub fn joined(name: Str, called: Str? = none) -> TestClient {
  if not anyone_may_join { return invited(name).0 }
  since = checkpoint()
  _ = post_join(name, none)
  as_user(name).with_login(post_join(name, mailed_code(name, since), called: called))
}

fn post_join(name: Str, code: Text?, called: Str? = none) -> Reply {
  joining = Server.account.join(called else name, "{name}@example.com", "a-password", code)
  anonymous().post_call(joining)
}

// Returns the code in the newest mail to them, which starts with that or with a link that ends in
// it.
pub fn mailed_code(name: Str, since: Checkpoint) -> Text {
  to_them: Text = "MAIL {name.lower_ascii()}@example.com"
  expect becomes_true(20s, () => not since.outgoing_calls(to_them).is_empty())
  line = copy last_as_reply(since.outgoing_calls(to_them)).body.lines()[0]
  Text(line.cut('#').1 else line)
}

// The settings in `play` add a lead, who is `signed_in("admin")`.
pub fn signed_in(name: Str) -> TestClient {
  signing_in = Server.account.sign_in("{name}@example.com", "a-password")
  as_user(name).with_login(anonymous().post_call(signing_in))
}

pub fn join_by_form(tab: BrowserTab, name: Str) {
  if not anyone_may_join {
    _ = invited(name)
    return sign_in_by_form(tab, name, "a-password")
  }

  tab.click("Create an account")
  tab.type("Email", "{name}@example.com")
  tab.type("Name", name)
  tab.type("Password", "a-password")
  since = checkpoint()
  tab.click("Join")
  tab.type("Code", mailed_code(name, since))
  tab.click("Join")
}

pub fn sign_in_by_form(tab: BrowserTab, name: Str, password: Str) {
  tab.type("Email", "{name}@example.com")
  tab.type("Password", password)
  tab.click("Sign in")
}

test "signing in takes the right password, which its owner can change" with scenarios, test_tabs {
  play(() => {
    (_, tab) = (joined("ann"), open_tab("/"))
    sign_in_by_form(tab, "ann", "a-wrong-one")
    expect tab.is_visible("Those details don't match an account.")
    sign_in_by_form(tab, "ann", "a-password")
    tab.visit("/account")
    tab.type("Current password", "a-password")
    tab.type("New password", "another-password")
    tab.click("Change password")
    expect tab.is_visible("Your password has been changed.")
  })
}

test "nobody joins without the code that was mailed to their address" with scenarios {
  play(() => {
    since = checkpoint()
    _ = post_join("ann", none)
    code = if anyone_may_join { mailed_code("ann", since) } else { "" }
    refusal = if anyone_may_join { "That code is wrong" } else { "You need an invitation" }
    expect post_join("bo", code).contains(refusal)
    expect anonymous().send(Server.account.sign_in("bo@example.com", "a-password")) fails _
  })
}

test "someone changes the name that the crew sees" with scenarios, test_tabs {
  play(() => {
    lead = signed_in("admin")
    tab = lead.open_tab("/account")
    tab.type("Your name", "Ada Stoltz")
    tab.click("Change name")
    expect lead.send(Server.account.me()).name == "Ada Stoltz"
  })
}

test "nobody can rename themselves as someone else" with scenarios {
  play(() => {
    (ann, _) = invited("ann")
    expect ann.send(Server.account.rename(Edit.of("ann", " lead FRAMER"))) fails e
      and e.message == "Someone else has that name. Add an initial or a nickname."
    expect joined("mal").send(Server.account.rename(Edit.of("mal", "ann"))) fails e
      and e.kind is :forbidden
  })
}

test "a name isn't made new by spaces or characters that don't show" with scenarios {
  play(() => {
    (ann, _) = invited("ann")
    for name in ["Lead  framer", "Lead\u{a0}framer", "Lead\nframer", "Lead fra\u{200b}mer"] {
      expect ann.send(Server.account.rename(Edit.of("ann", name))) fails e and e.kind is :invalid
    }

    // Her own name isn't in her way.
    expect ann.send(Server.account.rename(Edit.of("ann", "Ann"))) == "Ann"
  })
}

test "nobody gets a name of the sample's crew, before or after it's loaded" with scenarios {
  play(() => {
    (lead, (ann, _)) = (signed_in("admin"), invited("ann"))
    if each(true, false) { lead.send(Server.barns.load_sample(0)) }
    refusal = "Someone in the sample barn has that name. Add an initial or a nickname."
    expect ann.send(Server.account.rename(Edit.of("ann", "Ruth Yoder"))) fails e
      and e.message == refusal
    expect lead.send(Server.people.invite("eli okafor", "eli@example.com", :carpenter)) fails e
      and e.message == refusal
    joining = Server.account.join("June Whitlock", "june@example.com", "a-password", none)
    expect anonymous().send(joining) fails e and (e.message == refusal or not anyone_may_join)
  })
}

test "of two people who ask for one name at once, one gets it" with scenarios {
  play(() => {
    names: List<UserName> = ["ann", "bo"]
    crew = names.map(name => invited(name).0)
    renamings = names.map(name => Server.account.rename(Edit.of(name, "Sawyer")))
    simulate(only: [], () => {
      replies = tasks.map_index(2, i => crew[i].post_call(renamings[i]))
      expect replies.count(reply => reply.status() == 200) == 1
      expect replies.count(reply => reply.contains("Someone else has that name.")) == 1
    })
  })
}

test "nobody passes as the lead by writing the name backwards or in fancy letters" with scenarios {
  play(() => {
    name = each("\u{202e}remarf daeL\u{202c}", "\u{1d5ab}ead framer", "Lead\u{2800}framer")
    expect invited("ann").0.send(Server.account.rename(Edit.of("ann", name))) fails e
      and e.kind is :invalid
  })
}
