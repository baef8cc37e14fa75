import calls { Edit }
import server/access_test { Customer }
import server/scenarios { TestClient, anonymous }
import server/two_worlds
import ../share/boards { Version }
import ../share/joining { anyone_may_join }
import ../share/joints { all_steps }
import ./account { joined, signed_in }
import ./example_lists { shed }
import ./history
import ./main { play }
import ./people { invited }
import ./shop { Shop, open_shop }
import ./work
import ./barns

// This fails if a user can see or change what's another's, or use what's above their role. It finds
// each export by itself.
test "each route keeps users apart" with scenarios {
  set_time_limit(5m)
  access_test.run(play, set_up_users, [
    :shared("/_calls/account/join"),
    :shared("/_calls/reset/*"),
    :shared("/_calls/barns/board"),
    :shared("/_calls/history/of_timber"),
    :shared("/_calls/work/*"),
  ])
}

// The test above lets a `:shared` route send anything. This one plays a scene twice, changing only
// a secret, and fails if any route then sends an outsider something different.
test "only a lead can tell what a member's email address is" with scenarios {
  set_time_limit(5m)
  two_worlds.run(play, worlds => {
    shop = open_shop()
    (admin, seen, outsiders) = (shop.lead, shop.version(), [shop.bo, anonymous()])
    _ = worlds.secretly_either(
      owner: admin,
      outsiders: outsiders,
      () => admin.post_call(Server.people.invite("Cy", "cy@example.com", :carpenter)),
      () => admin.post_call(Server.people.invite("Cy", "cyrus@example.com", :carpenter)),
    )

    for outsider in outsiders { try_the_barn(outsider, seen) }
  })
}

test "nothing that a stranger can call tells them what's been done to the frame" with scenarios {
  set_time_limit(5m)
  two_worlds.run(play, worlds => {
    (shop, outsiders) = (open_shop(), [joined("mal"), anonymous()])
    seen = shop.version()
    _ = worlds.secretly(owner: shop.lead, outsiders: outsiders, () => {
      shop.lead.post_call(Server.work.condemn(seen, 0, "Bo miscut it"))
    })

    for outsider in outsiders { try_the_barn(outsider, seen) }
  })
}

test "nothing that a stranger can call tells them a carpenter's name" with scenarios {
  set_time_limit(5m)
  two_worlds.run(play, worlds => {
    (shop, outsiders) = (open_shop(), [joined("mal"), anonymous()])
    _ = worlds.secretly(owner: shop.ann, outsiders: outsiders, () => {
      shop.ann.post_call(Server.account.rename(Edit.of("ann", "sawyer")))
    })

    // Asking for the name mustn't show that it's taken.
    _ = outsiders[0].post_call(Server.account.rename(Edit.of("mal", "sawyer")))
    if anyone_may_join { _ = joined("sawyer") }
    for outsider in outsiders { try_the_barn(outsider, shop.version()) }
  })
}

// two_worlds can't make up these calls' arguments by itself.
fn try_the_barn(outsider: TestClient, seen: Version) {
  _ = outsider.post_call(Server.work.record(seen, 0, :laid_out(:mortise)))
  _ = outsider.post_call(Server.work.record_all(seen, 0, :laid_out))
  _ = outsider.post_call(Server.work.take_back(seen, 0, :laid_out(:mortise)))
  _ = outsider.post_call(Server.work.hand(seen, 0, none))
  _ = outsider.post_call(Server.work.condemn(seen, 0, "Rot"))
  _ = outsider.post_call(Server.work.move_lift(seen, 1, 0))
  _ = outsider.post_call(Server.history.between(Moment.epoch(), Moment.epoch() + 1_000_000h))
  _ = outsider.post_call(Server.barns.set_out("Shed", none, 2, false))
  _ = outsider.post_call(Server.barns.preview_list(shed.bytes))
  _ = outsider.post_call(Server.barns.load_list("Shed", none, shed.bytes))
}

// What a lower role may use follows `except`, so that a route that's added later is refused too.
const only_for_crew = "/_calls/* except {own_account}"
const only_for_carpenters = "{only_for_crew} /_calls/barns/board /_calls/history/of_timber"
const recording = "/_calls/work/record /_calls/work/record_all"
const own_account = "/_calls/account/* /_calls/reset/* /_calls/session /_calls/sign_out"

// This is called for each of two users, on one server. If the test can't make an export work, it
// prints a line to add here, and a release waits for that.
fn set_up_users(name: Str) -> Customer {
  (user, signed_out, admin) = (invited(name).0, joined("old-{name}"), signed_in("admin"))
  expect signed_out.post("/_calls/sign_out", "").status() == 204
  (leaver, leaver_id) = invited("left-{name}", :lead)
  admin.send(Server.barns.load_list("Shed", none, shed.bytes))
  admin.send(Server.barns.set_out("Cider house", none, 2, false))
  do_some_work(Shop { lead: admin, ann: user, bo: admin })
  Customer {
    people: [user],
    staff: [copy admin],  // They may see every user's data.
    staff_only: ["{only_for_carpenters} {recording} /_calls/work/take_back /_calls/work/hand"],
    refused: [
      (signed_out, "/_calls/account/me"),
      (joined("new-{name}"), only_for_crew),
      (invited("wall-{name}", :viewer).0, only_for_carpenters),
    ],
    leavers: [(leaver, admin.new_call(Server.people.set_disabled(leaver_id, true)))],
  }
}

fn do_some_work(shop: Shop) {
  shop.advance([0, 1], all_steps.size)
  for step in all_steps.reversed() {
    shop.lead.send(Server.work.take_back(shop.version(), 0, step))
  }

  shop.ann.send(Server.work.hand(shop.version(), 2, none))
  shop.ann.send(Server.work.hand(shop.version(), 3, shop.ann.send(Server.account.me()).id))
  _ = shop.record_all(shop.ann, 5, :laid_out)
  shop.lead.send(Server.work.condemn(shop.version(), 4, "Rot"))
  shop.lead.send(Server.work.move_lift(shop.version(), 1, 0))
}
