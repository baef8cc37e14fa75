// A small shop for scenes: a lead, the carpenters Ann and Bo, and the smallest barn.
import server/scenarios { TestClient }
import ../share/boards { Board, Version }
import ../share/joints { JointId, LiftId, Step, all_steps }
import ./account { signed_in }
import ./barns
import ./people { invited }
import ./work

pub data Shop { lead: TestClient, ann: TestClient, bo: TestClient }

pub fn open_shop() -> Shop {
  lead = signed_in("admin")
  lead.send(Server.barns.set_out("Cider house", none, 2, false))
  Shop { lead, ann: invited("ann").0, bo: invited("bo").0 }
}

pub fn Shop.board(self) -> Board {
  @lead.send(Server.barns.board()) else panic("there's no barn")
}

pub fn Shop.version(self) -> Version { @board().version() }

pub fn Shop.record(self, who: TestClient, joint: JointId, step: Step) {
  who.send(Server.work.record(@version(), joint, step))
}

// Does the first `count` steps of each joint. Bo does the checks, and Ann the rest.
pub fn Shop.advance(self, joints: [JointId], count: Int) {
  var seen = @version()
  for joint in joints {
    for step in all_steps[..count] {
      who = if step is :checked(_) { @bo } else { @ann }
      who.send(Server.work.record(seen, joint, step))
      seen.revision += 1
    }
  }
}

pub fn Shop.finish(self, lift: LiftId) {
  @advance(@board().frame.joints_in(lift).map(joint => joint.id), all_steps.size)
}
