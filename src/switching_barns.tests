// Scenes in which the barn on the board changes while a screen is open.
import test_tabs { BrowserTab, css }
import server/scenarios { wait }
import ../share/changes { brace_foot, north_brace, north_plate }
import ./barns
import ./example_lists { shed }
import ./main { play }
import ./shop { Shop, open_shop }

with scenarios, test_tabs

const laying_out = css(".mark-all button:first-child")

// The screen's heading, and then its barn and its first button's count if it offers any work.
fn shown(tab: BrowserTab) -> Text {
  wait(2s)
  if tab.count(css(".mark-all")) == 0 { expect tab.count(css("main button")) == 0 }
  tab.texts(css("h1, hgroup p > :first-child, .mark-all button:first-child small")).join(", ")
}

fn open_from_timbers(tab: BrowserTab) {
  tab.visit("/timbers")
  tab.type(css("input[type=search]"), "A-01")
  wait(2s)
  tab.click(css(".row-link"))
}

fn Shop.set_out_sugar_house(self) {
  @lead.send(Server.barns.set_out("Sugar house", none, 2, false))
}

test "a timber's screen waits for its barn, through a smaller barn, a twin and a reload" {
  play(() => {
    shop = open_shop()
    (cider_house, ann) = (shop.version().barn_id, shop.ann.open_tab("/my-work"))
    open_from_timbers(ann)
    shop.load(shed)
    expect shown(ann) == "Shed is on the board now"
    shop.set_out_sugar_house()
    expect shown(ann) == "Sugar house is on the board now"
    ann.reload()
    expect shown(ann) == "Sugar house is on the board now" and shop.version().revision == 0
    shop.lead.send(Server.barns.put_on_board(cider_house))
    expect shown(ann) == "A-01 North plate, Cider house, 4 to lay out"
    ann.click("Mark Laid out: Tenon into North post 1-01")
    expect shop.version().revision == 1
  })
}

test "an address with no barn opens the board's, and then stays with it" {
  play(() => {
    shop = open_shop()
    ann = shop.ann.open_tab("/timbers/{north_plate}")
    expect shown(ann) == "A-01 North plate, Cider house, 4 to lay out"
    shop.set_out_sugar_house()
    ann.reload()
    expect shown(ann) == "Sugar house is on the board now"
    open_from_timbers(ann)
    expect shown(ann) == "A-01 North plate, Sugar house, 4 to lay out"
    ann.click(laying_out)
    expect ann.is_visible("You recorded 4 layouts.") and shop.version().revision == 4
  })
}

test "a link to a timber leads to the barn that its screen showed, however late it's followed" {
  set_time_limit(3m)
  play(() => {
    (address, link) = each(
      ("/", ".holdups li:first-child a"),
      ("/wall", ".holdups li:first-child a"),
      ("/replay", ".holdups li:first-child a"),
      ("/my-work", "#unclaimed li:first-child a"),
      ("/timbers", "tbody tr:first-child .row-link"),
      ("/lifts/0", "#holdups li:first-child a"),
      ("/lifts/0", ".tag[aria-label='Tie beam 1-03']"),
      ("/timbers/0", ".joint:first-child h3 a"),
    )

    shop = open_shop()
    tab = shop.lead.open_tab(address)
    wait(2s)
    target = tab.attribute(css(link), "href") else never
    shop.set_out_sugar_house()
    tab.visit(target)
    expect shown(tab) == "Sugar house is on the board now"
  })
}

table House | title: Str {
  cider     | "Cider house"
  shed      | "Shed"
  sugar     | "Sugar house"
}

type Event = put_up(House) | put_up_while_asleep(House) | reload | leave_and_go_back | tap
type Events = List<Event> where it.size <= 8

test "whatever happens, a timber's screen offers work just while its own barn is on the board" (
  own: House,
  events: Events,
) {
  set_time_limit(5m)
  play(() => {
    shop = open_shop()
    cider_house = shop.version().barn_id
    shop.load(shed)
    the_shed = shop.version().barn_id
    shop.set_out_sugar_house()
    ids = [cider_house, the_shed, shop.version().barn_id]
    shop.lead.send(Server.barns.put_on_board(ids[Int(own)]))
    ann = shop.ann.open_tab("/timbers/{north_plate}")
    var on_board = own, left = 4
    for event in events {
      wait(2s)
      match event {
        :put_up(house) | :put_up_while_asleep(house) => {
          if event is :put_up_while_asleep(_) { ann.hide() }
          shop.lead.send(Server.barns.put_on_board(ids[Int(house)]))
          on_board = house
          if event is :put_up_while_asleep(_) { ann.show() }
        }
        :reload => ann.reload()
        :leave_and_go_back => {
          ann.click("My work")
          ann.back()
        }
        :tap => if ann.count(laying_out) == 1 and ann.is_enabled(laying_out) {
          ann.click(laying_out)
          left = 0
        }
      }

      expect shown(ann)
        == if on_board != own {
          "{on_board.title} is on the board now"
        } else if own is :shed {
          "This barn has no such timber."
        } else {
          "A-01 North plate, {own.title}, {left} to lay out"
        }

      expect shop.version().revision == if on_board == own { 4 - left } else { 0 }
    }
  })
}

// Between them, these make every kind of Action.
type Gesture = record | take_back | pick_up | hand_over | condemn | move_lift

fn inputs(gesture: Gesture) -> List<Input> {
  foot = "Tenon into North post 1-01"
  match gesture {
    :record => [:click("Mark Checked: {foot}")]
    :take_back => [:click("Send back Laid out: {foot}"), :click("Take it back")]
    :pick_up => [:click("Take it over")]
    :hand_over => [:click("Hand it to…"), :click("bo")]
    :condemn => [
      :click("Condemn this timber…"),
      :fill("What's wrong with it?"),
      :click("Condemn it"),
    ]
    :move_lift => [:press("space"), :press("up"), :press("space")]
  }
}

type Input = click(Text) | fill(Text) | press(Text)

test "what's begun on one barn's screen never changes another barn" {
  set_time_limit(3m)
  play(() => {
    (shop, gesture) = (open_shop(), Gesture.all[each(0..Gesture.all.size)])
    shop.record(shop.ann, brace_foot, :laid_out(:tenon))
    tab = shop.lead.open_tab(if gesture is :move_lift { "/plan" } else { "/timbers/{north_brace}" })
    if gesture is :move_lift { tab.focus("Move Bent 2") }

    // With the last choice the barn stays, which shows that the gesture works.
    switch_at = each(0..=inputs(gesture).size)
    for position, input in inputs(gesture) {
      if position == switch_at {
        shop.lead.send(Server.barns.set_out("Sugar house", none, 2, false))
      }

      wait(2s)
      match input {
        :click(label) => if tab.is_visible(label) { tab.click(label) }
        :fill(label) => if tab.is_visible(label) { tab.type(label, "Rot") }
        :press(key) => tab.press(key)
      }
    }

    wait(2s)
    expect shop.version().revision == if switch_at < inputs(gesture).size { 0 } else { 2 }
  })
}
