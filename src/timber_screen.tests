// Scenes at the sawhorses, on a timber's screen.
import test_tabs { BrowserTab, css }
import server/scenarios { becomes_true, wait }
import ../share/changes { brace_foot, north_brace, north_plate, north_post, plate_west }
import ./history
import ./main { play }
import ./people { invited }
import ./shop { open_shop }
import ./work

with scenarios, test_tabs

const foot = "Tenon into North post 1-01"

// The page drops a click on something that another person's change has only just moved.
fn pause_and_click(tab: BrowserTab, target: Str) {
  wait(2s)
  tab.click(target)
}

test "two carpenters take a joint from layout to test fit" {
  play(() => {
    shop = open_shop()
    (ann, bo) =
      (shop.ann.open_tab("/timbers/{north_brace}"), shop.bo.open_tab("/timbers/{north_brace}"))
    expect ann.texts(css(".joint h3")) == [foot, "Tenon into Tie beam 1-03"]
    ann.click("Mark Laid out: {foot}")
    expect ann.is_visible("Someone else has to check yours")
    expect ann.texts(css("[data-card='3'] button")) == ["Undo"]
    pause_and_click(bo, "Mark Checked: {foot}")
    pause_and_click(ann, "Mark Cut: {foot}")
    expect not ann.is_visible("Mark Test-fitted: {foot}")

    for tab in [ann, bo] { pause_and_click(tab, "North post 1-01") }
    pause_and_click(bo, "Mark Laid out: Mortise for North brace 1-05")
    pause_and_click(ann, "Mark Checked: Mortise for North brace 1-05")
    pause_and_click(bo, "Mark Cut: Mortise for North brace 1-05")
    pause_and_click(ann, "Mark Test-fitted: Mortise for North brace 1-05")
    expect ann.texts(css("[data-card='3'] .by")) == ["bo", "ann", "bo", "ann"]
    expect ann.texts(css(".log-list span")) == [
      "ann test-fitted North brace 1-05 into North post 1-01.",
      "bo cut the mortise in North post 1-01 for North brace 1-05.",
      "ann checked the mortise in North post 1-01 for North brace 1-05.",
      "bo laid out the mortise in North post 1-01 for North brace 1-05.",
    ]
  })
}

test "the later of two people at one joint is shown what changed" {
  play(() => {
    shop = open_shop()
    bo = shop.bo.open_tab("/timbers/{north_brace}")
    bo.set_network(:late_request(2s))
    bo.click("Mark Laid out: {foot}")
    shop.record(shop.ann, brace_foot, :laid_out(:tenon))
    expect becomes_true(5s, () => bo.count(css("[data-card='3'] .alert")) == 1)
    expect bo.texts(css(".alert")) == [
      "Yours wasn't saved, because this changed first: ann laid out the tenon of North brace 1-05 for North post 1-01.",
    ]
    expect bo.texts(css(".by")) == ["ann"] and shop.version().revision == 1
  })
}

test "a tap counts once, whatever the network does" {
  play(() => {
    shop = open_shop()
    tab = shop.ann.open_tab("/timbers/{north_brace}")
    tab.set_network(each(:lost_request(1), :lost_reply(1), :repeat(5s)))
    tab.double_click("Mark Laid out: {foot}")
    wait(45s)
    expect shop.version().revision == 1 and tab.texts(css(".by")) == ["ann"]
    expect not tab.has_text(css("body"), "already been recorded")
  })
}

test "a checker sends a wrong layout back" {
  play(() => {
    shop = open_shop()
    shop.record(shop.ann, brace_foot, :laid_out(:tenon))
    bo = shop.bo.open_tab("/timbers/{north_brace}")
    bo.click("Send back Laid out: {foot}")
    bo.click("Take it back")
    expect bo.is_visible("Mark Laid out: {foot}")
    expect bo.has_text(css(".log-list"), "bo rubbed out the layout of the tenon")
  })
}

test "a layout that's redone while the question is open isn't sent back" {
  play(() => {
    shop = open_shop()
    shop.record(shop.ann, brace_foot, :laid_out(:tenon))
    bo = shop.bo.open_tab("/timbers/{north_brace}")
    bo.click("Send back Laid out: {foot}")
    shop.ann.send(Server.work.take_back(shop.version(), brace_foot, :laid_out(:tenon)))
    shop.record(shop.ann, brace_foot, :laid_out(:tenon))
    pause_and_click(bo, "Take it back")
    expect bo.has_text(css("body"), "this changed first") and bo.texts(css(".by")) == ["ann"]
  })
}

test "a viewer is offered nothing to press, and a wrong address is explained" {
  play(() => {
    open_shop().advance([brace_foot], 1)
    tab = invited("wall", :viewer).0.open_tab("/timbers/{north_post}")
    expect tab.count(css(".joint")) == 6 and tab.count(css("main button")) == 0
    expect tab.is_visible("Holding up Bent 1")
    tab.visit("/timbers/31")
    expect tab.is_visible("This barn has no such timber.")
  })
}

test "a timber is picked up, taken over, handed on and put down" {
  play(() => {
    (shop, address) = (open_shop(), "/timbers/{north_brace}")
    (ann, bo, lead) =
      (shop.ann.open_tab(address), shop.bo.open_tab(address), shop.lead.open_tab(address))
    ann.click("Pick it up")
    expect becomes_true(2s, () => bo.is_visible("ann has it"))
    expect bo.texts(css(".holder-bar button")) == ["Take it over"]
    expect not bo.is_visible("Condemn this timber…")
    pause_and_click(bo, "Take it over")
    expect bo.is_visible("It's on your sawhorses")

    pause_and_click(lead, "Hand it to…")
    lead.click("ann")
    pause_and_click(ann, "Put it down")
    expect ann.is_visible("Nobody has it")
    expect ann.texts(css(".log-list span")) == [
      "ann put down North brace 1-05.",
      "Lead framer handed North brace 1-05 to ann.",
      "bo picked up North brace 1-05.",
      "ann picked up North brace 1-05.",
    ]
  })
}

test "the lead sees what condemning costs, and the post keeps its cut" {
  play(() => {
    shop = open_shop()
    shop.finish(0)
    tab = shop.lead.open_tab("/timbers/{north_brace}")
    tab.click("Condemn this timber…")
    expect tab.texts(css(".cost"))
      == ["That clears 6 steps of its own and 2 test fits. The score drops from 1 to 0."]
    tab.type("What's wrong with it?", " ")
    tab.click("Condemn it")
    expect tab.is_visible("Say what's wrong with it, in up to 200 characters.")

    tab.type("What's wrong with it?", "An inch short")
    tab.click("Condemn it")
    expect tab.count(css(".by")) == 0 and tab.is_visible("Replacement stick")
    pause_and_click(tab, "North post 1-01")
    expect tab.texts(css("[data-card='3'] .done b")) == ["Laid out", "Checked", "Cut"]
  })
}

test "a condemning is in the history of each timber that's joined to it, and in no other" {
  play(() => {
    shop = open_shop()
    shop.advance([plate_west], 7)
    seen = shop.version()
    shop.lead.send(Server.work.condemn(seen, north_plate, "Rot"))
    told = shop.board().frame.timbers.filter(timber => {
      entries = shop.ann.send(Server.history.of_timber(timber.id)).latest
      entries.any(entry => entry.action is :condemn(_, _))
    })

    expect told.map(timber => timber.mark) == ["1-01", "2-01", "A-01", "A-02", "A-03"]
    expect shop.ann.open_tab("/timbers/{north_post}").texts(css(".log-list span"))[..2] == [
      "Lead framer condemned North plate A-01 (“Rot”).",
      "ann test-fitted North plate A-01 into North post 1-01.",
    ]

    // Someone who missed it can still put the post down.
    shop.ann.send(Server.work.hand(seen, north_post, none))
  })
}

test "work that's done while the lead is typing a reason is shown before it's lost" {
  play(() => {
    shop = open_shop()
    tab = shop.lead.open_tab("/timbers/{north_brace}")
    tab.click("Condemn this timber…")
    tab.type("What's wrong with it?", "Shake")
    shop.record(shop.ann, brace_foot, :laid_out(:tenon))
    pause_and_click(tab, "Condemn it")
    expect tab.has_text(css("dialog"), "this changed first: ann laid out the tenon")
    pause_and_click(tab, "Condemn it")
    expect tab.is_visible("Replacement stick")
  })
}

test "work that overtakes a condemning stops it just once" {
  play(() => {
    shop = open_shop()
    tab = shop.lead.open_tab("/timbers/{north_brace}")
    tab.click("Condemn this timber…")
    tab.type("What's wrong with it?", "Shake")
    tab.set_network(:late_request(1s))
    tab.click("Condemn it")
    shop.record(shop.ann, brace_foot, :laid_out(:tenon))
    expect becomes_true(5s, () => tab.has_text(css("dialog"), "this changed first"))
    tab.set_network(:ok)
    pause_and_click(tab, "Condemn it")
    expect tab.is_visible("Replacement stick")
  })
}

test "a cut that's recorded while a refusal is on its way stops the condemning again" {
  play(() => {
    shop = open_shop()
    tab = shop.lead.open_tab("/timbers/{north_brace}")
    tab.click("Condemn this timber…")
    tab.type("What's wrong with it?", "Shake")
    shop.advance([brace_foot], 4)
    tab.set_network(:late_reply(5s), only: "/_calls/work/condemn")
    pause_and_click(tab, "Condemn it")
    wait(1s)
    shop.record(shop.ann, brace_foot, :cut(:tenon))
    wait(5s)
    tab.set_network(:ok)
    pause_and_click(tab, "Condemn it")
    expect not shop.board().frame.timbers[north_brace].is_replacement
    expect tab.has_text(css("dialog"), "this changed first: ann cut the tenon")
  })
}

test "whenever work comes, the lead is told of it just once before it's condemned" {
  set_time_limit(3m)
  play(() => {
    shop = open_shop()
    tab = shop.lead.open_tab("/timbers/{north_brace}")
    tab.click("Condemn this timber…")
    tab.type("What's wrong with it?", "Shake")
    shop.record(shop.ann, brace_foot, :laid_out(:tenon))
    tab.set_network(each(:late_request(3s), :late_reply(3s)), only: "/_calls/work/condemn")
    checked_after = each(1s, 4s)
    var told = ""
    for press in 0..3 {
      if not tab.is_visible("Condemn it") { break }
      pause_and_click(tab, "Condemn it")
      wait(checked_after)
      if press == 0 { shop.record(shop.bo, brace_foot, :checked(:tenon)) }
      wait(5s)
      told += tab.texts(css("dialog")).join(" ")
    }

    for news in ["ann laid out", "bo checked"] { expect told.split_text(news).list().size == 2 }
    expect shop.board().frame.timbers[north_brace].is_replacement
  })
}
