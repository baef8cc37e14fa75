// Scenes with the three buttons that mark a whole timber.
import calls { ExportCall }
import test_tabs { BrowserTab, css }
import server/scenarios { becomes_true, kill, start, wait }
import ../share/joints { TimberId, all_steps }
import ../share/taps { TapKind }
import ./barns
import ./example_lists {
  b1_into_p1, long_barn, p1, p1_into_l1, p1_into_s1, ridge_with, s1, small_bent,
}
import ./main { play }
import ./people { invited }
import ./screens { standing }
import ./shop { Shop, open_shed, open_shop }
import ./work

with scenarios, test_tabs

const address = "/timbers/{p1}"

fn button(kind: TapKind) -> Text { css(".mark-all button:nth-child({Int(kind) + 1})") }

// The number on each button. Just those that say 0 can't be pressed.
fn offers(tab: BrowserTab) -> List<Int> {
  wait(2s)
  counts = tab.texts(css(".mark-all small")).map(text => text.cut(' ').0.to_int() else never)
  for kind in TapKind.all {
    expect tab.is_disabled(button(kind)) == (counts[Int(kind)] == 0)
  }

  counts
}

// Gives what the screen then says was recorded.
fn mark_all(tab: BrowserTab, kind: TapKind) -> Text {
  wait(2s)  // The page drops a click on something that has only just changed.
  tab.click(button(kind))
  tab.texts(css(".receipt"))[0]
}

fn receipt(tab: BrowserTab) -> Text {
  wait(2s)
  tab.texts(css(".receipt"))[0]
}

// Who did each of a joint's steps on the timber that's on the screen.
fn names_at(tab: BrowserTab, joint: Int) -> Text {
  tab.texts(css("[data-card='{joint}'] .by")).join(", ")
}

fn Shop.worked_on(self) -> List<TimberId> {
  frame = @board().frame
  frame.timbers.map(timber => timber.id).filter(id => {
    frame.timbers[id].holder is not none or frame.joints_of(id).any(joint => {
      all_steps.any(step => step.side() == joint.side_of(id) and joint.has(step))
    })
  })
}

// What the replay gives today.
fn Shop.day(self) -> List<Text> {
  @lead.open_tab("/replay").texts(css(".day:last-child :is(.lifts-up, small)"))
}

test "three taps lay out, check and cut a post, and nothing else" {
  play(() => {
    shop = open_shed()
    (ann, bo) = (shop.ann.open_tab(address), shop.bo.open_tab(address))
    expect ann.texts(css(".mark-all b"))
      == ["Mark all laid out", "Mark all checked", "Mark all cut"]
    expect ann.texts(css(".mark-all small")) == ["4 to lay out", "0 to check", "0 to cut"]
    expect offers(ann) == [4, 0, 0] and mark_all(ann, :laid_out) == "You recorded 4 layouts."
    expect ann.texts(css(".by")) == List.filled(4, "ann")
    expect ann.texts(css("[data-card='{p1_into_l1}'] :is(.badge, .by)")) == ["Plates", "ann"]
    expect ann.is_visible("It's on your sawhorses") and offers(ann) == [0, 0, 0]
    expect offers(bo) == [0, 4, 0] and mark_all(bo, :checked) == "You recorded 4 checks."
    expect offers(ann) == [0, 0, 4] and mark_all(ann, :cut) == "You recorded 4 cuts."
    expect offers(ann) == [0, 0, 0] and offers(bo) == [0, 0, 0] and shop.worked_on() == [p1]

    halves = [
      "the mortise in Post, northwest P1 for Brace B1",
      "the mortise in Post, northwest P1 for Tie beam T1",
      "the tenon of Post, northwest P1 for North plate L1",
      "the tenon of Post, northwest P1 for North sill S1",
    ]
    expect ann.texts(css(".log-list span")) == ["ann cut", "bo checked", "ann laid out"].flat_map(
      deed => halves.map(it => "{deed} {it}.")
    )
    ann.visit("/lifts/1")
    expect ann.texts(css("#holdups .mark")).sorted() == ["B1", "P2", "S1", "S2", "T1"]
  })
}

test "three taps on README.md's sill raise the score, and leave the bent to do" {
  play(() => {
    shop = open_shop()
    shop.load(small_bent)
    (frame, board) = (shop.board().frame, shop.lead.open_tab("/"))
    expect (frame.lifts.size, frame.timbers.size, frame.joints.size) == (2, 4, 4)
    expect standing(board) == "0 S1 2 to lay out"
    (ann, bo) = (shop.ann.open_tab("/timbers/0"), shop.bo.open_tab("/timbers/0"))
    for kind in TapKind.all {
      _ = mark_all(if kind is :checked { bo } else { ann }, kind)
    }

    expect standing(board) == "1 P1 2 to lay out P2 2 to lay out T1 2 to lay out"
    expect board.texts(css(".figure, .holdups h2"))
      == ["1 of 2 lifts could go up", "3 pieces holding up Bent"]
  })
}

test "twelve taps and four test fits raise the sills, and the replay counts each step" {
  set_time_limit(3m)
  play(() => {
    shop = open_shed()
    for sill in 0..4 {
      (ann, bo) = (shop.ann.open_tab("/timbers/{sill}"), shop.bo.open_tab("/timbers/{sill}"))
      for kind in TapKind.all {
        _ = mark_all(if kind is :checked { bo } else { ann }, kind)
      }
    }

    board = shop.ann.open_tab("/")
    expect shop.version().revision == 36
    expect standing(board)
      == "0 S1 2 to test-fit S2 2 to test-fit S3 2 to test-fit S4 2 to test-fit"
    for joint in 0..4 { shop.record(shop.ann, joint, :fitted) }
    expect standing(board).starts_with("1 ") and shop.day() == ["1 lift", "40 steps"]
    kill()
    start([])
    expect shop.day() == ["1 lift", "40 steps"]

    shop.lead.send(Server.work.condemn(shop.version(), s1, "Rot"))
    expect standing(shop.ann.open_tab("/")) == "0 S1 4 to lay out"
    expect offers(shop.ann.open_tab("/timbers/{s1}")) == [4, 0, 0]
  })
}

test "a tap records just what's ready, and earlier steps keep their names and times" {
  play(() => {
    shop = open_shed()
    for joint in [p1_into_s1, p1_into_l1] { shop.record(shop.ann, joint, :laid_out(:tenon)) }
    shop.record(shop.bo, p1_into_s1, :checked(:tenon))
    (earlier, lead) = (shop.board().frame, shop.lead.open_tab(address))
    expect offers(lead) == [2, 1, 1] and mark_all(lead, :cut) == "You recorded 1 cut."
    expect mark_all(lead, :laid_out) == "You recorded 2 layouts."
    expect names_at(lead, p1_into_s1) == "ann, bo, Lead framer"
    expect names_at(lead, p1_into_l1) == "ann" and names_at(lead, b1_into_p1) == "Lead framer"
    for id in [p1_into_s1, p1_into_l1] {
      expect shop.board().frame.joints[id].tenon.laid_out == earlier.joints[id].tenon.laid_out
    }

    expect lead.is_visible("ann has it") and offers(shop.bo.open_tab(address)) == [0, 3, 0]

    // Each is offered only the other's layouts to check.
    expect offers(lead) == [0, 1, 0] and offers(shop.ann.open_tab(address)) == [0, 2, 0]
    expect mark_all(lead, :checked) == "You recorded 1 check."
    expect names_at(lead, b1_into_p1) == "Lead framer"
  })
}

test "each of a tap's steps is taken back by itself" {
  play(() => {
    shop = open_shed()
    (ann, bo) = (shop.ann.open_tab(address), shop.bo.open_tab(address))
    _ = mark_all(ann, :laid_out)
    wait(2s)
    bo.click("Send back Laid out: Mortise for Brace B1")
    bo.click("Take it back")
    expect bo.texts(css(".by")) == List.filled(3, "ann") and names_at(bo, b1_into_p1) == ""
    expect mark_all(bo, :checked) == "You recorded 3 checks."
    expect mark_all(ann, :cut) == "You recorded 3 cuts."
    wait(2s)
    ann.click("Undo Cut: Tenon into North plate L1")
    ann.click("Take it back")
    expect ann.count(css(".cut .done")) == 2 and names_at(ann, p1_into_l1) == "ann, bo"
    expect shop.day() == ["0 lifts", "8 steps"]
  })
}

test "a tap counts once, however it's pressed and whatever the network does" {
  play(() => {
    shop = open_shed()
    tab = shop.ann.open_tab(address)
    tab.set_network(each(:ok, :lost_request(1), :lost_reply(1), :repeat(5s)))
    if each(false, true) {
      tab.double_click(button(:laid_out))
    } else {
      tab.click(button(:laid_out))
    }

    wait(45s)
    expect shop.version().revision == 4 and tab.count(css(".log-list li")) == 4
    expect tab.texts(css(".done b")) == List.filled(4, "Laid out")
    expect tab.is_visible("You recorded 4 layouts.")
    expect not tab.has_text(css("body"), "nothing was saved")
  })
}

test "a tap with no signal saves nothing, and doesn't say that it did" {
  play(() => {
    shop = open_shed()
    tab = shop.ann.open_tab(address)
    tab.set_network(:offline)
    tab.click(button(:laid_out))
    wait(1m)
    expect shop.version().revision == 0 and tab.texts(css(".receipt")) == [""]
    tab.set_network(:ok)
    wait(1m)
    expect mark_all(tab, :laid_out) == "You recorded 4 layouts."
  })
}

test "a tap that's too late is shown what changed, and the next one records the rest" {
  play(() => {
    shop = open_shed()
    bo = shop.bo.open_tab(address)
    bo.set_network(:late_request(2s))
    bo.click(button(:laid_out))
    shop.record(shop.ann, p1_into_s1, :laid_out(:tenon))
    expect becomes_true(5s, () => bo.count(css(".mark-all .alert")) == 1)
    expect bo.texts(css(".alert")) == [
      "Yours wasn't saved, because this changed first: ann laid out the tenon of Post, northwest P1 for North sill S1.",
    ]
    bo.set_network(:ok)
    expect offers(bo) == [3, 1, 0] and mark_all(bo, :laid_out) == "You recorded 3 layouts."
    expect bo.count(css(".alert")) == 0
  })
}

test "a late tap leaves out a step that its author has since recorded and taken back" {
  play(() => {
    shop = open_shed()
    phone = shop.ann.open_tab(address)
    expect offers(phone) == [4, 0, 0]
    phone.set_network(:late_request(2s))
    phone.click(button(:laid_out))
    shop.record(shop.ann, p1_into_s1, :laid_out(:tenon))
    shop.ann.send(Server.work.take_back(shop.version(), p1_into_s1, :laid_out(:tenon)))
    wait(10s)
    expect receipt(phone) == "You recorded 3 layouts." and names_at(phone, p1_into_s1) == ""
    phone.set_network(:ok)
    expect offers(phone) == [1, 0, 0] and mark_all(phone, :laid_out) == "You recorded 1 layout."
  })
}

test "a late tap doesn't check a replacement, and is told of the condemning and the new layouts" {
  play(() => {
    shop = open_shed()
    _ = shop.record_all(shop.ann, p1, :laid_out)
    bo = shop.bo.open_tab(address)
    expect offers(bo) == [0, 4, 0]
    bo.set_network(:late_request(2s))
    bo.click(button(:checked))
    shop.lead.send(Server.work.condemn(shop.version(), p1, "Rot"))
    _ = shop.record_all(shop.ann, p1, :laid_out)
    wait(10s)
    news: List<Text> = [
      "Yours wasn't saved, because this changed first:",
      "Lead framer condemned Post, northwest P1 (“Rot”).",
      "ann laid out the tenon of Post, northwest P1 for North sill S1.",
      "ann laid out the tenon of Post, northwest P1 for North plate L1.",
      "ann laid out the mortise in Post, northwest P1 for Tie beam T1.",
      "ann laid out the mortise in Post, northwest P1 for Brace B1.",
    ]
    expect bo.texts(css(".alert")) == [news.join(" ")] and shop.version().revision == 4 + 1 + 4
  })
}

test "on a slow signal, a button that says 1 to cut records just that cut" {
  play(() => {
    shop = open_shed()
    _ = shop.record_all(shop.ann, p1, :laid_out)
    shop.record(shop.lead, p1_into_s1, :checked(:tenon))
    (bo, has_waited) = (shop.bo.open_tab(address), each(false, true))
    expect offers(bo) == [0, 3, 1]
    bo.set_network(:late_request(5s))
    bo.click(button(:checked))
    if has_waited { wait(10s) }
    expect offers(bo)[2] == if has_waited { 4 } else { 1 }
    bo.click(button(:cut))
    wait(10s)
    expect bo.count(css(".checked .done")) == 4
      and names_at(bo, p1_into_s1) == "ann, Lead framer, bo"
    if has_waited {
      expect bo.count(css(".cut .done")) == 4 and receipt(bo) == "You recorded 4 cuts."
    } else {
      expect bo.count(css(".cut .done")) == 1 and receipt(bo) == "You recorded 1 cut."
      expect offers(bo) == [0, 0, 3]
    }
  })
}

test "what a tap recorded is said until one of its steps is cleared or taken back" {
  play(() => {
    shop = open_shed()
    (ann, bo) = (shop.ann.open_tab(address), shop.bo.open_tab(address))
    _ = mark_all(ann, :laid_out)
    _ = mark_all(bo, :checked)
    expect mark_all(ann, :cut) == "You recorded 4 cuts."
    _ = shop.record_all(shop.bo, p1 + 1, :laid_out)
    expect receipt(ann) == "You recorded 4 cuts."
    shop.lead.send(Server.work.condemn(shop.version(), p1, "Rot"))
    expect receipt(ann) == "" and receipt(bo) == "" and offers(ann) == [4, 0, 0]
    expect mark_all(ann, :laid_out) == "You recorded 4 layouts."
    shop.bo.send(Server.work.take_back(shop.version(), b1_into_p1, :laid_out(:mortise)))
    expect receipt(ann) == ""
  })
}

test "a tap's message stays just while the very steps that it recorded stand" {
  set_time_limit(3m)
  play(() => {
    (shop, kind) = (open_shed(), each(TapKind.laid_out, TapKind.checked, TapKind.cut))
    for earlier in TapKind.all[..Int(kind)] {
      _ = shop.record_all(if earlier is :checked { shop.bo } else { shop.lead }, p1, earlier)
    }

    // This step isn't one of the tap's.
    shop.record(shop.ann, p1_into_l1, kind.records.on(:tenon))
    ann = shop.ann.open_tab(address)
    message = mark_all(ann, kind)
    (seen, step) = (shop.version(), kind.records.on(:mortise))
    (change, stays): (ExportCall<()>, Bool) = each(
      (Server.work.take_back(seen, p1_into_l1, kind.records.on(:tenon)), true),
      (Server.work.condemn(seen, s1, "Rot"), true),
      (Server.work.take_back(seen, b1_into_p1, step), false),
      (Server.work.condemn(seen, p1, "Rot"), false),
    )

    // The phone is asleep, so it never sees that a step was gone before it was done again.
    ann.hide()
    wait(2s)
    shop.lead.send(change)
    if shop.board().frame.joints[b1_into_p1].record_refusal(step, "") is none {
      shop.record(shop.ann, b1_into_p1, step)
    }

    ann.show()
    expect message.starts_with("You recorded 3 ")
      and receipt(ann) == if stays { message } else { "" }
  })
}

test "a viewer is offered none of the three" {
  play(() => {
    _ = open_shed()
    tab = invited("wall", :viewer).0.open_tab(address)
    expect tab.count(css(".joint")) == 4 and not tab.has_text(css("main"), "Mark all")
  })
}

test "the three buttons show on a phone without scrolling, and keep their places" {
  set_time_limit(3m)
  play(() => {
    shop = open_shop()
    (list, count) = each((ridge_with(399), 399), (long_barn(2, 6), 3))
    shop.lead.send(Server.barns.load_list("W".repeat(60), none, list.bytes))
    tab = shop.lead.open_tab("/timbers/0")
    tab.resize(390, 800)
    (places, bar) = (tab.bounding_boxes(css(".mark-all button")), tab.bounding_box(css("nav")))
    expect places.size == 3
    for it in places {
      expect it.y > 0.0 and it.y + it.height < bar.y and it.x + it.width < 390.0
    }

    expect mark_all(tab, :laid_out) == "You recorded {count} layouts."
    expect tab.bounding_boxes(css(".mark-all button")) == places
    expect shop.record_all(shop.bo, 0, :checked) == count
    expect mark_all(tab, :cut) == "You recorded {count} cuts."
    expect tab.bounding_boxes(css(".mark-all button")) == places and shop.worked_on() == [0]

    shop.lead.send(Server.work.condemn(shop.version(), 0, "Rot"))
    expect offers(tab) == [count, 0, 0] and tab.bounding_boxes(css(".mark-all button")) == places
  })
}
