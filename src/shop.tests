// A small shop for scenes: a lead, the carpenters Ann and Bo, and the smallest barn.
import server/scenarios { TestClient }
import ../share/boards { Board, Version }
import ../share/changes { steps_to_finish }
import ../share/joints { JointId, LiftId, Step, TimberId, all_steps }
import ../share/taps { TapKind }
import ./account { signed_in }
import ./barns
import ./example_lists { shed }
import ./people { invited }
import ./work

pub data Shop { lead: TestClient, ann: TestClient, bo: TestClient }

pub fn open_shop() -> Shop {
  lead = signed_in("admin")
  lead.send(Server.barns.set_out("Cider house", none, 2, false))
  Shop { lead, ann: invited("ann").0, bo: invited("bo").0 }
}

// The same shop, with the shed from example_lists.tests on the board.
pub fn open_shed() -> Shop {
  shop = open_shop()
  shop.load(shed)
  shop
}

pub fn Shop.board(self) -> Board {
  @lead.send(Server.barns.board()) else panic("there's no barn")
}

pub fn Shop.version(self) -> Version { @board().version() }

pub fn Shop.record(self, who: TestClient, joint: JointId, step: Step) {
  who.send(Server.work.record(@version(), joint, step))
}

pub fn Shop.record_all(self, who: TestClient, timber: TimberId, kind: TapKind) -> Size {
  who.send(Server.work.record_all(@version(), timber, kind)).entries.size
}

// Does the first `count` steps of each joint. Bo does the checks, and Ann the rest.
pub fn Shop.advance(self, joints: [JointId], count: Int) {
  @do_steps(joints.flat_map(joint => all_steps[..count].map(step => (joint, step))))
}

// Fits a lift's own joints, which leaves a bent without the mortises for its bay.
pub fn Shop.fit(self, lift: LiftId) {
  @advance(@board().frame.joints_in(lift).map(joint => joint.id), all_steps.size)
}

pub fn Shop.finish(self, lift: LiftId) { @do_steps(steps_to_finish(@board().frame, lift)) }

pub fn Shop.do_steps(self, steps: [(JointId, Step)]) {
  var seen = @version()
  for (joint, step) in steps {
    who = if step is :checked(_) { @bo } else { @ann }
    who.send(Server.work.record(seen, joint, step))
    seen.revision += 1
  }
}

// Puts a barn on the board from its timber list.
pub fn Shop.load(self, list: Str) { @lead.send(Server.barns.load_list("Shed", none, list.bytes)) }
