// The proof that a frame comes back from its rows with the same timbers and joints.
part of timber_rows

// What a frame needs if a list is to say all of it.
pub spec fn can_be_listed(frame: Frame) -> Bool {
  frame.is_well_numbered()
    and (every i, timber in frame.timbers {
      every j, other in frame.timbers { i == j or key(timber.mark) != key(other.mark) }
    })
    and every i, joint in frame.joints {
      timber = frame.timbers[joint.tenon.timber]
      (joint.at == timber.start or joint.at == timber.end) and every j, other in frame.joints {
        i == j or other.tenon.timber != joint.tenon.timber or other.at != joint.at
      }
    }
}

spec fn is_same_timber(frame: Frame, one: Timber, again: Frame, other: Timber) -> Bool {
  (one.mark, one.name, one.section, one.start, one.end)
      == (other.mark, other.name, other.section, other.start, other.end)
    and frame.lifts.get(one.lift) is some(lift)
    and again.lifts.get(other.lift) is some(twin)
    and key(lift.name) == key(twin.name)
}

spec fn is_same_joint(frame: Frame, one: Joint, again: Frame, other: Joint) -> Bool {
  one.at == other.at and every side: Side {
    frame.timbers.get(one.half(side).timber)?.mark
      == again.timbers.get(other.half(side).timber)?.mark
  }
}

pub proof fn a_frame_comes_back_from_its_rows(frame: Frame) {
  require can_be_listed(frame)
  claim if rows_of(frame) returns rows and frame_of(rows) returns again {
    again.timbers.size == frame.timbers.size and every timber in frame.timbers {
      any twin in again.timbers { is_same_timber(frame, timber, again, twin) }
    }
  }

  claim if rows_of(frame) returns rows and frame_of(rows) returns again {
    every joint in frame.joints {
      any twin in again.joints { is_same_joint(frame, joint, again, twin) }
    }
  }

  claim if rows_of(frame) returns rows and frame_of(rows) returns again {
    every twin in again.joints {
      any joint in frame.joints { is_same_joint(frame, joint, again, twin) }
    }
  }

  if rows_of(frame) returns rows and frame_of(rows) returns again {
    prove every joint in frame.joints {
      any twin in again.joints { is_same_joint(frame, joint, again, twin) }
    } by {
      no_joint_is_lost(frame, rows, again, joint)
    }

    prove every twin in again.joints {
      any joint in frame.joints { is_same_joint(frame, joint, again, twin) }
    } by {
      no_joint_is_gained(frame, rows, again, twin)
    }
  }
}

spec fn is_a_round_trip(frame: Frame, rows: [Row], again: Frame) -> Bool {
  can_be_listed(frame)
    and are_the_rows(frame, rows)
    and are_the_joints(rows, again.joints)
    and every id, row in rows { again.timbers.get(id)?.mark == row.mark }
}

proof fn no_joint_is_lost(frame: Frame, rows: [Row], again: Frame, joint: Joint) {
  require is_a_round_trip(frame, rows, again) and frame.joints.has(joint)
  claim any twin in again.joints { is_same_joint(frame, joint, again, twin) }

  (timber, mortised) = (frame.timbers[joint.tenon.timber], frame.timbers[joint.mortise.timber])
  id = rows.find_where(row => is_row_of(frame, timber, row)) else never
  end = if joint.at == timber.start { rows[id].start } else { rows[id].end }
  tenon = Tenon { row: id, at: end.at, into: key(mortised.mark) }
  twin = again.joints.first_where(it => tenon_of(rows, it) == tenon) else never
  source =
    frame.timbers.find_where(it => is_row_of(frame, it, rows[twin.mortise.timber])) else never
  prove source == joint.mortise.timber
  prove is_same_joint(frame, joint, again, twin)
}

proof fn no_joint_is_gained(frame: Frame, rows: [Row], again: Frame, twin: Joint) {
  require is_a_round_trip(frame, rows, again) and again.joints.has(twin)
  claim any joint in frame.joints { is_same_joint(frame, joint, again, twin) }

  (row, mortised) = (rows[twin.tenon.timber], rows[twin.mortise.timber])
  timber = frame.timbers.first_where(it => is_row_of(frame, it, row)) else never
  is_start =
    row.start.at == twin.at and row.start.into is some(mark) and key(mark) == key(mortised.mark)
  end = if is_start { row.start } else { row.end }
  prove is_end_of(frame, timber, end)
  joint =
    frame.joints.first_where(it => it.tenon.timber == timber.id and it.at == end.at) else never
  prove end.into == frame.timbers[joint.mortise.timber].mark
  source = frame.timbers.find_where(it => is_row_of(frame, it, mortised)) else never
  prove source == joint.mortise.timber
  prove is_same_joint(frame, joint, again, twin)
}
