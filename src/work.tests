// These scenes call the server directly, as anyone could.
import calls { ExportCall }
import tasks
import server/scenarios { anonymous, kill, start }
import ../share/boards { clash_code }
import ../share/changes { brace_foot, brace_head, north_brace, north_post }
import ./account { joined }
import ./barns
import ./history
import ./main { play }
import ./people { invited }
import ./shop { open_shop }

with scenarios

test "not even a lead can check their own layout, or cut before the check" {
  play(() => {
    shop = open_shop()
    shop.record(shop.lead, brace_foot, :laid_out(:tenon))
    expect shop.record(shop.lead, brace_foot, :checked(:tenon)) fails e
      and e.message == "You laid this out, so someone else has to check it."
    expect shop.record(shop.lead, brace_foot, :cut(:tenon)) fails e
      and e.message == "A cut can't be recorded until someone has checked the layout."
    shop.record(shop.ann, brace_foot, :checked(:tenon))
    shop.record(shop.lead, brace_foot, :cut(:tenon))
  })
}

test "of three people who record the same cut at once, one counts and two are told who" {
  play(() => {
    shop = open_shop()
    shop.advance([brace_foot], 4)
    cutting = Server.work.record(shop.version(), brace_foot, :cut(:tenon))
    crew = [shop.lead, shop.ann, shop.bo]
    simulate(only: [], () => {
      replies = tasks.map_index(3, i => crew[i].post_call(cutting))
      expect replies.count(reply => reply.status() == 200) == 1
      expect replies.count(reply => reply.contains(" cut the tenon of North brace 1-05")) == 2
    })

    expect shop.version().revision == 5
  })
}

test "an old screen is refused at a joint that someone else has changed, and at no other" {
  play(() => {
    shop = open_shop()
    seen = shop.version()
    shop.ann.send(Server.work.record(seen, brace_foot, :laid_out(:tenon)))
    expect shop.bo.send(Server.work.record(seen, brace_foot, :laid_out(:mortise))) fails e
      and e.message.contains("ann laid out the tenon of North brace 1-05 for North post 1-01.")
    shop.bo.send(Server.work.record(seen, brace_head, :laid_out(:mortise)))
    shop.ann.send(Server.work.record(seen, brace_foot, :laid_out(:mortise)))
    expect shop.ann.send(Server.work.record(seen, brace_foot, :laid_out(:tenon))) fails e
      and e.message == "That has already been recorded, so it wasn't counted again."
  })
}

test "a screen that slept through nine changes is shown the last seven, in order" {
  play(() => {
    shop = open_shop()
    seen = shop.version()
    shop.advance([brace_foot, brace_head], 7)
    shop.lead.send(Server.work.take_back(shop.version(), brace_foot, :fitted))
    shop.lead.send(Server.work.condemn(shop.version(), north_post, "Rot"))
    mortise = "the mortise in North post 1-01 for North brace 1-05"
    tenon = "the tenon of North brace 1-05 for North post 1-01"
    lines: List<Text> = [
      "Yours wasn't saved, because this changed first:",
      "bo checked {mortise}. bo checked {tenon}. ann cut {mortise}. ann cut {tenon}.",
      "ann test-fitted North brace 1-05 into North post 1-01.",
      "Lead framer took back the test fit of North brace 1-05 into North post 1-01.",
      "Lead framer condemned North post 1-01 (“Rot”).",
    ]
    expect shop.bo.send(Server.work.record(seen, brace_foot, :fitted)) fails e
      and e.code == clash_code(16)
    expect invited("cy").0.send(Server.work.record(seen, brace_foot, :laid_out(:mortise))) fails e
      and e.message == lines.join(" ")
  })
}

test "a screen that says it's ahead of the server can't skip what it missed" {
  play(() => {
    shop = open_shop()
    var seen = shop.version()
    seen.revision += 1
    expect shop.ann.send(Server.work.record(seen, brace_foot, :laid_out(:tenon))) fails e
      and e.message == "Your screen was ahead of the server. Look again, and then try again."
  })
}

test "a check of a condemned stick's layout doesn't pass its replacement's" {
  play(() => {
    shop = open_shop()
    shop.record(shop.ann, brace_foot, :laid_out(:tenon))
    seen = shop.version()
    shop.lead.send(Server.work.condemn(seen, north_brace, "Shake"))
    shop.record(shop.ann, brace_foot, :laid_out(:tenon))
    expect shop.bo.send(Server.work.record(seen, brace_foot, :checked(:tenon))) fails e
      and e.message.contains("Lead framer condemned North brace 1-05 (“Shake”). ann laid out")
  })
}

test "a timber isn't condemned twice, or with work on it that the lead hasn't seen" {
  play(() => {
    shop = open_shop()
    seen = shop.version()
    shop.record(shop.ann, brace_foot, :laid_out(:tenon))
    shop.lead.send(Server.work.condemn(seen, north_post, "Rot"))
    for timber in [north_brace, north_post] {
      expect shop.lead.send(Server.work.condemn(seen, timber, "Rot")) fails e
        and e.code == clash_code(2)
    }
  })
}

test "of two people who reach for one timber, the later is told who has it" {
  play(() => {
    shop = open_shop()
    seen = shop.version()
    (ann_id, bo_id) = (shop.ann.send(Server.account.me()).id, shop.bo.send(Server.account.me()).id)
    shop.ann.send(Server.work.hand(seen, north_brace, ann_id))
    expect shop.bo.send(Server.work.hand(seen, north_brace, bo_id)) fails e
      and e.message.contains("ann picked up North brace 1-05.")
  })
}

test "of two leads who reorder at once, the later is shown the other's move" {
  play(() => {
    (shop, (cy, _)) = (open_shop(), invited("cy", :lead))
    seen = shop.version()
    shop.lead.send(Server.work.move_lift(seen, 1, 0))
    expect cy.send(Server.work.move_lift(seen, 0, 0)) fails e
      and e.message.contains("Lead framer made Bent 2 lift number 1.")
  })
}

test "work that was meant for one barn isn't recorded on the next" {
  play(() => {
    shop = open_shop()
    seen = shop.version()
    shop.lead.send(Server.barns.set_out("Sugar house", none, 2, false))
    expect shop.ann.send(Server.work.record(seen, brace_foot, :laid_out(:tenon))) fails e
      and e.message == "A different barn is on the board now, so nothing was saved."
  })
}

test "each role is refused what's above it" {
  play(() => {
    (shop, (wall, wall_id), stranger) = (open_shop(), invited("wall", :viewer), joined("mal"))
    shop.advance([brace_foot], 1)
    (seen, bo_id) = (shop.version(), shop.bo.send(Server.account.me()).id)
    for_leads: List<ExportCall<()>> = [
      Server.work.condemn(seen, north_brace, "Short"),
      Server.work.move_lift(seen, 1, 0),
      Server.work.hand(seen, north_brace, bo_id),
    ]
    for_carpenters: List<ExportCall<()>> = [
      Server.work.record(seen, brace_foot, :checked(:mortise)),
      Server.work.take_back(seen, brace_foot, :laid_out(:mortise)),
    ]

    for call in for_leads { expect shop.ann.send(call) fails e and e.kind is :forbidden }
    for call in for_leads + for_carpenters {
      expect wall.send(call) fails e and e.kind is :forbidden
      expect stranger.send(call) fails e and e.kind is :forbidden
      expect anonymous().send(call) fails e and e.kind is :signed_out
    }

    expect shop.lead.send(Server.work.hand(seen, north_brace, wall_id)) fails e
      and e.message == "Only a carpenter can be handed a timber."
    expect shop.version() == seen
  })
}

test "a step counts once, even if the server crashes or its disk fails" {
  play(() => {
    shop = open_shop()
    laying_out = Server.work.record(shop.version(), brace_foot, :laid_out(:tenon))
    same_call = shop.ann.with_header("idempotency-key", "first-layout")
    _ = simulate(() => same_call.post_call(laying_out))
    same_call.send(laying_out)
    saved = shop.board()
    kill()
    start([])
    expect saved.frame.revision == 1 and shop.board() == saved
  })
}

test "someone who checked a stick that has since been condemned is told so" {
  play(() => {
    shop = open_shop()
    shop.record(shop.ann, brace_foot, :laid_out(:tenon))
    seen = shop.version()
    shop.lead.send(Server.work.condemn(seen, north_brace, "Shake"))
    for _ in 0..3 {
      shop.record(shop.ann, brace_foot, :laid_out(:tenon))
      shop.lead.send(Server.work.take_back(shop.version(), brace_foot, :laid_out(:tenon)))
    }

    shop.record(shop.ann, brace_foot, :laid_out(:tenon))
    expect shop.bo.send(Server.work.record(seen, brace_foot, :checked(:tenon))) fails e
      and e.message.contains("Lead framer condemned North brace 1-05 (“Shake”).")
  })
}

test "someone who has been disabled can no longer see the barn or work on it" {
  play(() => {
    shop = open_shop()
    shop.record(shop.ann, brace_foot, :laid_out(:tenon))
    shop.lead.send(Server.people.set_disabled(shop.ann.send(Server.account.me()).id, true))
    expect shop.ann.send(Server.barns.board()) fails e and e.kind is :signed_out
    expect shop.ann.send(Server.history.of_timber(north_brace)) fails e and e.kind is :signed_out
    expect shop.record(shop.ann, brace_head, :laid_out(:tenon)) fails e and e.kind is :signed_out
    expect anonymous().post_call(Server.account.sign_in("ann@example.com", "a-password")).status()
      == 403
  })
}
