import test_tabs { css, open_blank_tab }
import server/scenarios { move_clock, wait }
import ../share/changes { brace_foot, north_brace }
import ./account { sign_in_by_form, signed_in }
import ./barns
import ./main { play }
import ./screens { figure }
import ./shop { open_shop }
import ./work

with scenarios, test_tabs

test "the replay shows each day as it ended, with work that was later condemned" {
  play(() => {
    shop = open_shop()
    shop.finish(1)
    wait(24h)
    shop.lead.send(Server.work.move_lift(shop.version(), 1, 0))
    wait(24h)
    shop.finish(0)
    wait(24h)
    shop.lead.send(Server.work.condemn(shop.version(), north_brace, "Short"))

    tab = shop.lead.open_tab("/replay")
    expect tab.is_visible("Feb 26 to Mar 4") and tab.is_visible("0 of 52 joints fitted")
    expect tab.texts(css(".day b"))[2..] == ["Sun 28", "Mon 1", "Tue 2", "Wed 3", "Thu 4"]
    expect tab.texts(css(".day .lifts-up"))[3..] == ["0 lifts", "1 lift", "2 lifts", "1 lift"]
    expect tab.texts(css(".day small"))[3..] == ["129 steps", "0 steps", "129 steps", "0 steps"]

    tab.click(css(".day b", text: "Mon 1"))
    expect tab.texts(css(".lift h3")) == ["1 Bent 1", "2 Bent 2", "3 Bay A"] and figure(tab) == "0"
    tab.click(css(".day b", text: "Wed 3"))
    expect tab.texts(css(".lift h3")) == ["1 Bent 2", "2 Bent 1", "3 Bay A"] and figure(tab) == "2"
    tab.type("Point in the week", "13")
    expect tab.is_visible("1 of 52 joints fitted")
  })
}

test "the replay counts a fitted bent from the day that its last mortise was cut" {
  play(() => {
    shop = open_shop()
    shop.fit(0)
    wait(24h)
    shop.finish(0)
    tab = shop.lead.open_tab("/replay")
    expect tab.texts(css(".day .lifts-up"))[5..] == ["0 lifts", "1 lift"]
    tab.click(css(".day b", text: "Mon 1"))
    expect figure(tab) == "0" and tab.is_visible("3 pieces holding up Bent 1")

    // These are the scores that aren't green.
    expect tab.texts(css(".zero")) == List.filled(6, Text("0 lifts")) + ["0"]
  })
}

test "a week starts from the work before it, and an earlier week can be played" {
  play(() => {
    shop = open_shop()
    shop.advance([0, 1], 7)
    wait(168h)
    tab = shop.lead.open_tab("/replay")
    expect tab.is_visible("No work this week") and tab.is_visible("2 of 52 joints fitted")
    tab.click("Earlier")
    expect tab.is_visible("0 of 52 joints fitted")
    for _ in 0..2 {
      tab.click("Play")
      wait(1.5s)
      expect tab.is_visible("1 of 52 joints fitted")
      wait(2s)
      expect tab.is_visible("2 of 52 joints fitted")
    }
  })
}

test "the sample's replay ends at what the board shows" {
  play(() => {
    lead = signed_in("admin")
    lead.send(Server.barns.load_sample(0))
    now = Clock.now()
    stretch = lead.send(Server.history.between(now - 72h, now))
    expect stretch.start.revision > 0 and not stretch.entries.is_empty()
    expect lead.send(Server.barns.board())?.frame
      == changes.after_all(stretch.start, stretch.entries)
    expect lead.send(Server.history.between(now, now - 72h)).entries.is_empty()
  })
}

test "only a lead can replay" {
  play(() => {
    ann = open_shop().ann
    expect ann.open_tab("/replay").is_visible("Only a lead can do that.")
    expect ann.send(Server.history.between(Moment.epoch(), Clock.now())) fails e
      and e.kind is :forbidden
  })
}

test "evening work counts toward the shop's own day, and not UTC's" {
  play(() => {
    shop = open_shop()
    wait(17h)  // It's 2 on Tuesday morning in UTC, and 9 on Monday evening in New York.
    shop.advance([0], 3)
    wait(12h)
    tab = open_blank_tab()
    tab.set_time_zone("America/New_York")
    tab.visit("/replay")
    sign_in_by_form(tab, "admin", "a-password")
    expect tab.texts(css(".day b"))[5..] == ["Mon 1", "Tue 2"]
    expect tab.texts(css(".day small"))[5..] == ["3 steps", "0 steps"]
  })
}

test "a step that's taken back and recorded again counts once in its day" {
  play(() => {
    shop = open_shop()
    shop.record(shop.ann, brace_foot, :laid_out(:tenon))
    shop.ann.send(Server.work.take_back(shop.version(), brace_foot, :laid_out(:tenon)))
    shop.record(shop.ann, brace_foot, :laid_out(:tenon))
    expect shop.lead.open_tab("/replay").texts(css(".day small"))[6] == "1 step"
  })
}

test "a step that was stamped by a fast clock doesn't hide the work after it" {
  play(() => {
    shop = open_shop()
    move_clock(240h)
    shop.advance([0], 1)
    move_clock(-240h)
    shop.advance([1], 7)
    tab = shop.lead.open_tab("/replay")
    expect tab.texts(css(".day small"))[6] == "8 steps"
  })
}

test "wherever a stamp is wrong, the rest of the work is replayed in its own day" {
  play(() => {
    (shop, began) = (open_shop(), Clock.now())
    (wrong_one, error) = (each(0..9), each(240h, -240h))
    for joint in 0..9 {
      if joint == wrong_one { move_clock(error) }
      shop.advance([joint], 1)
      if joint == wrong_one { move_clock(error * -1) }
      if joint % 3 == 2 { move_clock(24h) }
    }

    var misplaced = List<Int>()
    for day in 0..3 {
      from = began + 24h * day - 1h
      stretch = shop.lead.send(Server.history.between(from, from + 24h))
      for joint in 3 * day..3 * day + 3 {
        is_there = stretch.entries.any(entry => entry.action == :record(joint, :laid_out(:mortise)))
        if joint != wrong_one and not is_there { misplaced.push(joint) }
      }
    }

    // A slow stamp can't always be told from a fast one just before it.
    expect misplaced.is_empty() or (error < 0s and misplaced == [wrong_one - 1])
  })
}
