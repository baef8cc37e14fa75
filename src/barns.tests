import test_tabs
import server/scenarios { wait }
import ../share/changes { brace_foot, north_brace }
import ./account { signed_in }
import ./main { play }
import ./people { invited }
import ./shop { open_shop }

test "a new server has no barn" with scenarios, test_tabs {
  play(() => {
    expect signed_in("admin").open_tab("/").is_visible("No barn is on the board yet")
  })
}

test "only a lead can set out a barn, and then the crew sees it" with scenarios {
  play(() => {
    (ann, _) = invited("ann")
    setting_out = Server.barns.set_out("Cider house", none, 2, false)
    expect ann.send(setting_out) fails e and e.message == "Only a lead can do that."
    signed_in("admin").send(setting_out)
    board = ann.send(Server.barns.board()) else never
    expect board.barn.name == "Cider house" and board.frame.joints.size == 52
  })
}

test "only a lead can load the sample, whose days are the shop's own" with scenarios {
  play(() => {
    ((ann, _), five_hours_behind) = (invited("ann"), Server.barns.load_sample(-300))
    expect ann.send(five_hours_behind) fails e and e.kind is :forbidden
    signed_in("admin").send(five_hours_behind)
    board = ann.send(Server.barns.board()) else never
    expect board.barn.crane_day == time.Date.parse("2027-03-10")
    expect board.frame.joints[0].mortise.laid_out?.at == time.parse("2027-02-23T13:00:00Z")
  })
}

// Between them, these make every kind of Action.
type Gesture = record | take_back | pick_up | hand_over | condemn | move_lift

fn inputs(gesture: Gesture) -> List<Input> {
  foot = "Tenon into North post 1-01"
  match gesture {
    :record => [:click("Mark Checked: {foot}")]
    :take_back => [:click("Send back Laid out: {foot}"), :click("Take it back")]
    :pick_up => [:click("Take it over")]
    :hand_over => [:click("Hand it to…"), :click("bo")]
    :condemn => [
      :click("Condemn this timber…"),
      :fill("What's wrong with it?"),
      :click("Condemn it"),
    ]
    :move_lift => [:press("space"), :press("up"), :press("space")]
  }
}

type Input = click(Text) | fill(Text) | press(Text)

test "what's begun on one barn's screen never changes another barn" with scenarios, test_tabs {
  set_time_limit(3m)
  play(() => {
    (shop, gesture) = (open_shop(), Gesture.all[each(0..Gesture.all.size)])
    shop.record(shop.ann, brace_foot, :laid_out(:tenon))
    tab = shop.lead.open_tab(if gesture is :move_lift { "/plan" } else { "/timbers/{north_brace}" })
    if gesture is :move_lift { tab.focus("Move Bent 2") }

    // With the last choice the barn stays, which shows that the gesture works.
    switch_at = each(0..=inputs(gesture).size)
    for position, input in inputs(gesture) {
      if position == switch_at {
        shop.lead.send(Server.barns.set_out("Sugar house", none, 2, false))
      }

      wait(2s)
      match input {
        :click(label) => if tab.is_visible(label) { tab.click(label) }
        :fill(label) => if tab.is_visible(label) { tab.type(label, "Rot") }
        :press(key) => tab.press(key)
      }
    }

    wait(2s)
    expect shop.version().revision == if switch_at < inputs(gesture).size { 0 } else { 2 }
  })
}
