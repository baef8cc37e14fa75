// Plays made-up days at the north brace on the real server, beside a plain model of the brief. This
// covers what the proofs stop short of: the exports, the saved data and the replay.
import calls { ExportCall }
import test_tabs { css }
import server/scenarios { TestClient, kill, start, wait }
import ../share/boards { Board, Version, clash_code }
import ../share/changes { brace_foot, brace_head, north_brace, north_post, tie_beam }
import ../share/frames { Frame }
import ../share/joints { JointId, Step, TimberId, all_steps }
import ../share/taps { Receipt, TapKind }
import ./barns
import ./history
import ./main { play }
import ./shop { Shop, open_shop }
import ./work

table Person | shown_as: Str {
  lead       | "Lead framer"
  ann        | "ann"
  bo         | "bo"
}

table Stick | id: TimberId {
  post      | north_post
  tie       | tie_beam
  brace     | north_brace
}

table End | id: JointId | mortised: Stick {
  foot    | brace_foot  | :post
  head    | brace_head  | :tie
}

// Few steps that are picked at random are allowed, so `carry_on` and `undo` pick likely ones.
type Deed =
  | record(End, Step)
  | take_back(End, Step)
  | carry_on(End)
  | undo(End)
  | condemn(Stick)
  | mark_brace(TapKind)

data Turn { who: Person, looks_first: Bool, deed: Deed }
type Day = List<Turn> where it.size <= 24
type Start = Int where 0 <= it <= 7

data Model {
  done: Map<(End, Step), Person> = Map(),
  behind: Set<(Person, End)> = Set(),     // Whose screen is out of date at which joint.
  outdated: Set<(Person, Step)> = Set(),  // Whose screen may offer a step that's no longer to do.
  // What each screen offers, less what its owner then did.
  counted: Set<(Person, End, Step)> = Set(),
}

type Outcome = saved | refused | clashed

type Call = single(ExportCall<()>) | tap(ExportCall<Receipt>)

// Gives how many changes it should have made.
fn Call.send_as(self, client: TestClient) -> Size {
  match self {
    :single(call) => {
      client.send(call)
      1
    }
    :tap(call) => client.send(call).entries.size
  }
}

fn needs(step: Step) -> List<Step> {
  match step {
    :laid_out(_) => []
    :checked(side) => [:laid_out(side)]
    :cut(side) => [:checked(side)]
    :fitted => [:cut(:mortise), :cut(:tenon)]
  }
}

fn Model.record(edit self, who: Person, end: End, step: Step) -> Outcome {
  if @behind.has((who, end)) { return :clashed }
  if @done.has((end, step)) or not needs(step).all(it => @done.has((end, it))) { return :refused }
  if step is :checked(side) and @done.get((end, Step.laid_out(side))) == who { return :refused }
  @done[(end, step)] = who
  _ = @counted.swap_remove((who, end, step))
  for other in Person.all.filter(it => it != who) {
    @behind.add((other, end))
    @outdated.add((other, step))
  }

  :saved
}

fn Model.is_ready(self, who: Person, end: End, step: Step) -> Bool {
  var up_to_date = Model { done: @done }
  up_to_date.record(who, end, step) is :saved
}

// Brings someone's screen up to date.
fn Model.look(edit self, who: Person) {
  for end in End.all {
    _ = @behind.swap_remove((who, end))
    for step in all_steps {
      _ = @outdated.swap_remove((who, step))
      _ = @counted.swap_remove((who, end, step))
      if @is_ready(who, end, step) { @counted.add((who, end, step)) }
    }
  }
}

// A tap is each single step on the brace's tenons that its button counted and that its author could
// still take, or else nothing.
fn Model.mark_brace(edit self, who: Person, kind: TapKind) -> Outcome {
  step = [Step.laid_out(:tenon), :checked(:tenon), :cut(:tenon)][Int(kind)]
  ready = End.all.filter(end => @is_ready(who, end, step))
  if @outdated.has((who, step)) or ready.any(end => @behind.has((who, end))) { return :clashed }
  ends = ready.filter(end => @counted.has((who, end, step)))
  for end in ends { _ = @record(who, end, step) }
  if ends.is_empty() { :refused } else { :saved }
}

fn Model.take_back(edit self, who: Person, end: End, step: Step) -> Outcome {
  if @behind.has((who, end)) { return :clashed }
  author = @done.get((end, step)) else return :refused
  if author != who and who is not :lead and step is not :laid_out(_) { return :refused }
  if all_steps.any(it => @done.has((end, it)) and needs(it).has(step)) { return :refused }
  _ = @done.swap_remove((end, step))
  for other in Person.all.filter(it => it != who) {
    @behind.add((other, end))
    for next in all_steps.filter(it => needs(it).has(step)) { @outdated.add((other, next)) }
  }

  :saved
}

fn Model.condemn(edit self, who: Person, stick: Stick) -> Outcome {
  if who is not :lead { return :refused }
  side = if stick is :brace { joints.Side.tenon } else { :mortise }
  for end in End.all.filter(it => stick is :brace or it.mortised == stick) {
    for step in [Step.laid_out(side), :checked(side), :cut(side), :fitted] {
      _ = @done.swap_remove((end, step))
    }

    for person in Person.all {
      @behind.add((person, end))
      for step in all_steps.filter(it => it.side() == side) { @outdated.add((person, step)) }
    }
  }

  :saved
}

// Takes a turn in the model, and gives the call that should do the same. A condemning is sent with
// the `latest` version, since work.tests has those that come late.
fn Model.take_turn(
  edit self,
  who: Person,
  deed: Deed,
  seen: Version,
  latest: Version,
) -> (Outcome, Call) {
  match deed {
    :record(end, step) => (@record(who, end, step), :single(Server.work.record(seen, end.id, step)))
    :take_back(end, step) => {
      (@take_back(who, end, step), :single(Server.work.take_back(seen, end.id, step)))
    }
    :condemn(stick) => (@condemn(who, stick), :single(Server.work.condemn(latest, stick.id, "Rot")))
    :mark_brace(kind) => {
      (@mark_brace(who, kind), :tap(Server.work.record_all(seen, north_brace, kind)))
    }
    :carry_on(end) => {
      step = all_steps.first_where(it => not @done.has((end, it))) else :fitted
      @take_turn(who, :record(end, step), seen, latest)
    }
    :undo(end) => {
      step = all_steps.last_where(it => @done.has((end, it))) else :fitted
      @take_turn(who, :take_back(end, step), seen, latest)
    }
  }
}

fn Model.expect_on(self, board: Board) {
  for end in End.all {
    for step in all_steps {
      shown = board.frame.joints[end.id].stamp(step).map(stamp => board.names.name(stamp.by))
      expect shown == @done.get((end, step)).map(who => Text(who.shown_as))
    }
  }
}

// Does the first steps at both ends of the brace, which everyone sees.
fn Shop.start_day(self, step_count: Int) -> Model {
  @advance([brace_foot, brace_head], step_count)
  var model = Model {}
  for step in all_steps[..step_count] {
    for end in End.all {
      model.done[(end, step)] = if step is :checked(_) { :bo } else { :ann }
    }
  }

  for who in Person.all { model.look(who) }
  model
}

test "the server follows the model, and replays each moment" (start_at: Start, day: Day)
    with scenarios, test_tabs {
  set_time_limit(5m)
  play(() => {
    shop = open_shop()
    var model = shop.start_day(start_at)
    var screens = List.filled(3, shop.version())
    var moments = List<(Moment, Frame)>()
    for Turn { who, looks_first, deed } in day {
      latest = shop.version()
      if looks_first {
        screens[Int(who)] = latest
        model.look(who)
      }

      done_before = model.done.size
      (outcome, call) = model.take_turn(who, deed, screens[Int(who)], latest)
      client = [shop.lead, shop.ann, shop.bo][Int(who)]
      var change_count = 0
      match outcome {
        :saved => change_count = call.send_as(client)
        :refused => { expect call.send_as(client) fails e and e.kind is :forbidden }
        :clashed => {
          expect call.send_as(client) fails e and e.code == clash_code(latest.revision)
        }
      }

      board = shop.board()
      model.expect_on(board)
      expect board.frame.revision == latest.revision + change_count
      if deed is :mark_brace(_) { expect change_count == model.done.size - done_before }
      wait(1s)
      moments.push((Clock.now(), board.frame))
      wait(1s)
    }

    kill()
    start([])
    for (moment, frame) in moments {
      stretch = shop.lead.send(Server.history.between(moment, Clock.now()))
      expect stretch.start == frame
      expect changes.after_all(frame, stretch.entries) == shop.board().frame
    }

    // The day's progress is the work that's left standing, however it came about.
    expect shop.lead.open_tab("/replay").texts(css(".day small"))[6]
      == model.done.size.with_noun("step", "steps")
  })
}

// Generated days seldom have one person do this much without looking.
test "a tap follows the model, whatever its author has done since they looked" with scenarios {
  set_time_limit(5m)
  play(() => {
    (shop, start_at) = (open_shop(), each(0, 2, 4, 6))
    deeds: List<Deed> = [
      :record(:foot, :laid_out(:tenon)),
      :record(:foot, :checked(:tenon)),
      :record(:foot, :cut(:tenon)),
      :take_back(:foot, :laid_out(:tenon)),
      :take_back(:foot, :checked(:tenon)),
      :take_back(:foot, :cut(:tenon)),
    ]

    for ways in 0..36 {
      shop.lead.send(Server.barns.set_out("Sugar house", none, 2, false))
      var model = shop.start_day(start_at)
      seen = shop.version()
      taps = TapKind.all.map(kind => Deed.mark_brace(kind))
      for deed in [deeds[ways / 6], deeds[ways % 6]] + taps {
        (outcome, call) = model.take_turn(:lead, deed, seen, seen)
        if outcome is :saved {
          _ = call.send_as(shop.lead)
        } else {
          expect call.send_as(shop.lead) fails e and e.kind is :forbidden
        }

        model.expect_on(shop.board())
      }
    }
  })
}
