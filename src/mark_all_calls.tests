// These scenes mark a whole timber by calling the server directly, as anyone could.
import calls { ExportCall }
import tasks
import server/scenarios { anonymous, kill, start }
import ../share/boards { clash_code }
import ../share/joints { all_steps }
import ../share/taps { TapKind }
import ./account { joined }
import ./barns
import ./history
import ./example_lists {
  b1, b1_into_p1, p1, p1_into_l1, p1_into_s1, ridge_with, s1, shed, t1_into_p1,
}
import ./main { play }
import ./people { invited }
import ./shop { Shop, open_shed, open_shop }
import ./work

with scenarios

fn Shop.step_count(self) -> Int {
  @board().frame.joints.sum(joint => all_steps.count(step => joint.has(step)))
}

test "a tap lays out a post's own four, and a second tap saves nothing" {
  play(() => {
    shop = open_shed()
    seen = shop.version()
    expect shop.ann.send(Server.work.record_all(seen, p1, :laid_out)).entries.size == 4
    expect shop.ann.send(Server.work.record_all(seen, p1, :laid_out)) fails e
      and e.message == "There's nothing for you to mark laid out, so nothing was saved."
    expect shop.board().latest.reversed().map(entry => entry.action) == [
      :record(p1_into_s1, :laid_out(:tenon)),
      :record(p1_into_l1, :laid_out(:tenon)),
      :record(t1_into_p1, :laid_out(:mortise)),
      :record(b1_into_p1, :laid_out(:mortise)),
    ]
    expect shop.step_count() == 4
  })
}

test "a tap that has nothing to record, or is ahead of the server, is told so" {
  play(() => {
    shop = open_shed()
    expect shop.record_all(shop.ann, p1, :checked) fails e
      and e.message == "There's nothing for you to mark checked, so nothing was saved."
    expect shop.record_all(shop.ann, p1, :cut) fails e
      and e.message == "There's nothing for you to mark cut, so nothing was saved."
    var seen = shop.version()
    seen.revision = 1
    expect shop.ann.send(Server.work.record_all(seen, p1, :laid_out)) fails e
      and e.message == "Your screen was ahead of the server. Look again, and then try again."
    expect shop.version().revision == 0 and shop.step_count() == 0
  })
}

test "not even a lead can check their own layouts with a tap, or cut before the checks" {
  play(() => {
    shop = open_shed()
    _ = shop.record_all(shop.lead, p1, :laid_out)
    for kind in [TapKind.checked, :cut] {
      expect shop.record_all(shop.lead, p1, kind) fails e and e.kind is :forbidden
    }

    expect shop.step_count() == 4
  })
}

test "a tap is refused from a viewer, a newcomer or a visitor, and for another barn or timber" {
  play(() => {
    shop = open_shed()
    seen = shop.version()
    tapping = Server.work.record_all(seen, p1, :laid_out)
    for outsider in [invited("wall", :viewer).0, joined("mal")] {
      expect outsider.send(tapping) fails e and e.message == "Only a carpenter can do that."
    }

    expect anonymous().send(tapping) fails e and e.kind is :signed_out
    expect shop.record_all(shop.ann, 13, :laid_out) fails e and e.kind is :forbidden
    shop.load(shed)
    expect shop.ann.send(tapping) fails e
      and e.message == "A different barn is on the board now, so nothing was saved."
    expect shop.version().revision == 0
    shop.lead.send(Server.barns.put_on_board(seen.barn_id))
    expect shop.version() == seen
  })
}

test "of three people who tap at once, one lays out all four and two are told who" {
  play(() => {
    shop = open_shed()
    tapping = Server.work.record_all(shop.version(), p1, :laid_out)
    crew = [shop.lead, shop.ann, shop.bo]
    simulate(only: [], () => {
      replies = tasks.map_index(3, i => crew[i].post_call(tapping))
      expect replies.count(reply => reply.status() == 200) == 1
      expect replies.count(reply => reply.contains(" laid out the tenon of Post, northwest")) == 2
    })

    latest = shop.board().latest
    expect latest.size == 4 and latest.all(entry => entry.stamp == latest[0].stamp)
  })
}

test "a late tap saves nothing if one of its joints has changed, and goes through otherwise" {
  play(() => {
    shop = open_shed()
    shop.record(shop.ann, p1_into_s1, :laid_out(:tenon))
    shop.record(shop.ann, p1_into_l1, :laid_out(:tenon))
    seen = shop.version()

    // Bo has been offered the checks of those two tenons.
    (first, is_in_the_way): (ExportCall<()>, Bool) = each(
      (Server.work.record(seen, p1_into_s1, :checked(:tenon)), true),
      (Server.work.take_back(seen, p1_into_s1, :laid_out(:tenon)), true),
      (Server.work.record(seen, p1_into_s1, :laid_out(:mortise)), true),
      (Server.work.record(seen, t1_into_p1, :laid_out(:mortise)), true),
      (Server.work.condemn(seen, p1, "Rot"), true),
      (Server.work.condemn(seen, s1, "Rot"), true),
      (Server.work.record(seen, t1_into_p1, :laid_out(:tenon)), false),
      (Server.work.condemn(seen, b1, "Rot"), false),
      (Server.work.hand(seen, p1, none), false),
    )

    shop.lead.send(first)
    checking = Server.work.record_all(seen, p1, :checked)
    if is_in_the_way {
      expect shop.bo.send(checking) fails e
        and e.code == clash_code(3)
        and e.message.starts_with("Yours wasn't saved, because this changed first: Lead framer ")
      expect shop.version().revision == 3
    } else {
      expect shop.bo.send(checking).entries.size == 2
    }
  })
}

test "a tap whose own step has been done doesn't turn to those that became ready" {
  play(() => {
    shop = open_shed()
    _ = shop.record_all(shop.ann, p1, :laid_out)
    shop.record(shop.lead, p1_into_s1, :checked(:tenon))
    seen = shop.version()
    _ = shop.record_all(shop.bo, p1, :checked)
    shop.record(shop.bo, p1_into_s1, :cut(:tenon))
    expect shop.bo.send(Server.work.record_all(seen, p1, :cut)) fails e
      and e.message == "None of the steps that your button counted is left, so nothing was saved."
    expect shop.step_count() == 9 and shop.record_all(shop.bo, p1, :cut) == 3
  })
}

test "a single step that comes after a tap is shown just what the tap did at its joint" {
  play(() => {
    shop = open_shed()
    seen = shop.version()
    _ = shop.record_all(shop.ann, p1, :laid_out)
    expect shop.bo.send(Server.work.record(seen, b1_into_p1, :laid_out(:tenon))) fails e
      and e.message.ends_with("first: ann laid out the mortise in Post, northwest P1 for Brace B1.")
  })
}

test "a tap is saved whole or not at all, even if the server crashes or its disk fails" {
  play(() => {
    shop = open_shed()
    tapping = Server.work.record_all(shop.version(), p1, :laid_out)
    same_call = shop.ann.with_header("idempotency-key", "first-tap")
    _ = simulate(() => same_call.post_call(tapping))
    kill()
    start([])
    count = shop.step_count()
    expect count is 0 | 4 and shop.board().latest.size == count
    expect same_call.send(tapping).entries.size == 4
      and shop.step_count() == 4
      and shop.version().revision == 4
  })
}

test "a timber's history has its last 60 changes, and the rest of a tap that they begin in" {
  play(() => {
    shop = open_shop()
    shop.load(ridge_with(70))
    expect shop.record_all(shop.ann, 0, :laid_out) == 70
    expect shop.ann.send(Server.history.of_timber(0)).latest.size == 70
    for joint in 0..61 {
      shop.record(shop.bo, joint, :checked(:mortise))
      if joint >= 58 {
        expect shop.ann.send(Server.history.of_timber(0)).latest.size
          == if joint == 58 { 59 + 70 } else { 60 }
      }
    }
  })
}
