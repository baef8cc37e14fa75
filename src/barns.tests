import test_tabs
import server/scenarios
import ./account { signed_in }
import ./main { play }
import ./people { invited }

test "a new server has no barn" with scenarios, test_tabs {
  play(() => {
    expect signed_in("admin").open_tab("/").is_visible("No barn is on the board yet")
  })
}

test "only a lead can set out a barn, and then the crew sees it" with scenarios {
  play(() => {
    (ann, _) = invited("ann")
    setting_out = Server.barns.set_out("Cider house", none, 2, false)
    expect ann.send(setting_out) fails e and e.message == "Only a lead can do that."
    signed_in("admin").send(setting_out)
    board = ann.send(Server.barns.board()) else never
    expect board.barn.name == "Cider house" and board.frame.joints.size == 52
  })
}

test "only a lead can load the sample, whose days are the shop's own" with scenarios {
  play(() => {
    ((ann, _), five_hours_behind) = (invited("ann"), Server.barns.load_sample(-300))
    expect ann.send(five_hours_behind) fails e and e.kind is :forbidden
    signed_in("admin").send(five_hours_behind)
    board = ann.send(Server.barns.board()) else never
    expect board.barn.crane_day == time.Date.parse("2027-03-10")
    expect board.frame.joints[0].mortise.laid_out?.at == time.parse("2027-02-23T13:00:00Z")
  })
}
