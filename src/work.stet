// What the crew does to the frame. Each call says which version of it the caller was looking at.
import server/backend { Tx }
import ../share/boards { Version }
import ../share/changes { Reason }
import ../share/joints { JointId, LiftId, Step, TimberId }
import ../share/taps { Receipt, Tap, TapKind }
import ./state { State }

export mutation record(edit db: State, edit tx: Tx, seen: Version, joint: JointId, step: Step) {
  db.act(tx, seen, :record(joint, step))
}

export mutation record_all(
  edit db: State,
  edit tx: Tx,
  seen: Version,
  timber: TimberId,
  kind: TapKind,
) -> Receipt {
  db.record_all(tx, seen, Tap { timber, kind })
}

export mutation take_back(edit db: State, edit tx: Tx, seen: Version, joint: JointId, step: Step) {
  db.act(tx, seen, :take_back(joint, step))
}

export mutation hand(edit db: State, edit tx: Tx, seen: Version, timber: TimberId, to: Text?) {
  db.act(tx, seen, :hand(timber, to))
}

export mutation condemn(
  edit db: State,
  edit tx: Tx,
  seen: Version,
  timber: TimberId,
  reason: Reason,
) {
  db.act(tx, seen, :condemn(timber, reason))
}

export mutation move_lift(edit db: State, edit tx: Tx, seen: Version, lift: LiftId, place: Size) {
  db.act(tx, seen, :move_lift(lift, place))
}
