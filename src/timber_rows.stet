// A frame as the rows of a timber list, which have one timber each.
part round_trip

import unicode
import ../share/frames { Frame, Lift, Section, Timber }
import ../share/joints { Half, Joint, LiftId, Point, Side }

// `into` is the mark of the timber that this end is tenoned into.
pub data End { at: Point, into: Text? }

pub data Row { lift: Text, mark: Text, name: Text, section: Section, start: End, end: End }

// Headings, marks and lifts match if this is the same for both.
pub fn key(word: Str) -> Text { unicode.name_key(word) }

// The frame that a list with no faults describes, with no work on it.
pub fn frame_of(rows: [Row]) -> Frame {
  // It has each listed timber and tenon exactly once, and no others.
  claim result.timbers.size == rows.size
  claim every id, row in rows { is_listed_as(result, result.timbers[id], row) }
  claim result.joints.map(joint => tenon_of(rows, joint)) == listed_tenons(rows)
  claim are_the_joints(rows, result.joints)

  // A joint is in the later of its timbers' lifts, and a lift hangs on just what its joints reach.
  claim every joint in result.joints {
    joint.lift
      == max(result.timbers[joint.mortise.timber].lift, result.timbers[joint.tenon.timber].lift)
  }

  claim every id, lift in result.lifts {
    every other: LiftId {
      lift.hangs_on.has(other)
        == (other != id and any joint in result.joints {
          joint.lift == id
            and any side: Side { result.timbers[joint.half(side).timber].lift == other }
        })
    }
  }

  claim result.hangs_by_its_joints() and result.has_supports_first(result.order)

  // Spellings of one name never make two lifts.
  claim every i, lift in result.lifts {
    result.order[i] == i and every j in 0..i { key(result.lifts[j].name) != key(lift.name) }
  }

  names = lift_names(rows)
  timbers = timbers_of(rows, names)
  joints = joints_of(rows, timbers)
  lifts = List.filled_by(names.size, id => {
    Lift { id, name: names[id], hangs_on: supports(id, timbers, joints) }
  })

  Frame { lifts, timbers, joints, order: lifts.map(lift => lift.id) }
}

spec fn is_listed_as(frame: Frame, timber: Timber, row: Row) -> Bool {
  (timber.mark, timber.name, timber.section) == (row.mark, row.name, row.section)
    and (timber.start, timber.end) == (row.start.at, row.end.at)
    and frame.lifts.get(timber.lift) is some(lift)
    and key(lift.name) == key(row.lift)
}

// Which row has the tenon, where it is, and the key of the mark that it goes into.
data Tenon { row: Size, at: Point, into: Text }

spec fn tenon_of(rows: [Row], joint: Joint) -> Tenon {
  Tenon { row: joint.tenon.timber, at: joint.at, into: key(rows[joint.mortise.timber].mark) }
}

spec fn listed_tenons(rows: [Row]) -> [Tenon] {
  range_list(0, rows.size)
    .flat_map(row => tenon_at(row, rows[row].start) + tenon_at(row, rows[row].end))
}

spec fn are_the_joints(rows: [Row], joints: [Joint]) -> Bool {
  (every joint in joints {
    rows.get(joint.tenon.timber) is some(row)
      and rows.get(joint.mortise.timber) is some(mortised)
      and has_tenon(row, joint.at, key(mortised.mark))
  })
    and every id, row in rows {
      every end in [row.start, row.end] {
        if end.into is some(mark) {
          any joint in joints {
            tenon_of(rows, joint) == Tenon { row: id, at: end.at, into: key(mark) }
          }
        }
      }
    }
}

spec fn has_tenon(row: Row, at: Point, into: Str) -> Bool {
  any end in [row.start, row.end] {
    end.at == at and end.into is some(mark) and key(mark) == into
  }
}

spec fn tenon_at(row: Size, end: End) -> [Tenon] {
  if end.into is some(mark) { [Tenon { row, at: end.at, into: key(mark) }] } else { [] }
}

// In the order in which they first appear, and spelled as they are there.
fn lift_names(rows: [Row]) -> List<Text> {
  claim every i, name in result {
    rows.any(row => row.lift == name) and every j in 0..i { key(result[j]) != key(name) }
  }

  var names = List<Text>()
  for row in rows {
    if not names.any(name => key(name) == key(row.lift)) { names.push(row.lift) }
  }

  names
}

fn timbers_of(rows: [Row], lift_names: [Text]) -> List<Timber> {
  lifts = lift_names.map(name => key(name))
  List.filled_by(rows.size, id => {
    Row { lift, mark, name, section, start, end } = rows[id]
    lift_id = lifts.find(key(lift)) else panic("every row's lift has a name")
    Timber { id, lift: lift_id, mark, name, section, start: start.at, end: end.at }
  })
}

// A joint belongs to the later of its two timbers' lifts, whichever has the tenon.
fn joints_of(rows: [Row], timbers: [Timber]) -> List<Joint> {
  claim result.map(joint => tenon_of(rows, joint)) == listed_tenons(rows)
  claim are_the_joints(rows, result)
  claim every id, joint in result {
    joint.id == id
      and joint.lift == max(timbers[joint.mortise.timber].lift, timbers[joint.tenon.timber].lift)
  }

  marks = rows.map(row => key(row.mark))
  tenons = tenons_in(rows)
  List.filled_by(tenons.size, id => {
    Tenon { row, at, into } = tenons[id]
    mortised = marks.find(into) else panic("a tenon into an unknown mark is a fault")
    lift = max(timbers[mortised].lift, timbers[row].lift)
    Joint { id, lift, at, mortise: Half { timber: mortised }, tenon: Half { timber: row } }
  })
}

fn tenons_in(rows: [Row]) -> List<Tenon> {
  claim result == listed_tenons(rows)
  claim every it in result {
    it.row < rows.size and has_tenon(rows[it.row], it.at, it.into)
  }

  claim every id, row in rows {
    every end in [row.start, row.end] {
      if end.into is some(mark) { result.has(Tenon { row: id, at: end.at, into: key(mark) }) }
    }
  }

  var tenons = List<Tenon>()
  for row, it in rows {
    invariant tenons == range_list(0, row)
      .flat_map(done => tenon_at(done, rows[done].start) + tenon_at(done, rows[done].end))

    if it.start.into is some(mark) { tenons.push(Tenon { row, at: it.start.at, into: key(mark) }) }
    if it.end.into is some(mark) { tenons.push(Tenon { row, at: it.end.at, into: key(mark) }) }
  }

  tenons
}

// The earlier lifts that this one's joints reach into.
fn supports(lift: LiftId, timbers: [Timber], joints: [Joint]) -> List<LiftId> {
  claim every earlier: LiftId {
    result.has(earlier)
      == (earlier < lift and any joint in joints { reaches(timbers, joint, lift, earlier) })
  }

  var found = List<LiftId>()
  for earlier in 0..lift {
    invariant every other: LiftId {
      found.has(other)
        == (other < earlier and any joint in joints { reaches(timbers, joint, lift, other) })
    }

    if joints.any(joint => reaches(timbers, joint, lift, earlier)) { found.push(earlier) }
  }

  found
}

fn reaches(timbers: [Timber], joint: Joint, lift: LiftId, earlier: LiftId) -> Bool {
  joint.lift == lift
    and (timbers.get(joint.mortise.timber)?.lift == earlier
      or timbers.get(joint.tenon.timber)?.lift == earlier)
}

// A frame's rows, in its present raising order.
pub fn rows_of(frame: Frame) -> List<Row> {
  claim result.size == frame.timbers.size
  claim are_the_rows(frame, result)

  frame.timbers
    .sorted_by(timber => frame.order.find(timber.lift) else panic("every lift is in the order"))
    .map(timber => row_of(frame, timber))
}

spec fn are_the_rows(frame: Frame, rows: [Row]) -> Bool {
  (every timber in frame.timbers {
    any row in rows { is_row_of(frame, timber, row) }
  })
    and every row in rows {
      any timber in frame.timbers { is_row_of(frame, timber, row) }
    }
}

spec fn is_row_of(frame: Frame, timber: Timber, row: Row) -> Bool {
  (timber.mark, timber.name, timber.section) == (row.mark, row.name, row.section)
    and (timber.start, timber.end) == (row.start.at, row.end.at)
    and frame.lifts.get(timber.lift)?.name == row.lift
    and every end in [row.start, row.end] { is_end_of(frame, timber, end) }
}

spec fn is_end_of(frame: Frame, timber: Timber, end: End) -> Bool {
  if end.into is some(mark) {
    any joint in frame.joints {
      joint.tenon.timber == timber.id
        and joint.at == end.at
        and frame.timbers.get(joint.mortise.timber)?.mark == mark
    }
  } else {
    every joint in frame.joints { joint.tenon.timber != timber.id or joint.at != end.at }
  }
}

fn row_of(frame: Frame, timber: Timber) -> Row {
  claim is_row_of(frame, timber, result)

  Row {
    lift: frame.lifts[timber.lift].name,
    mark: timber.mark,
    name: timber.name,
    section: timber.section,
    start: end_of(frame, timber, timber.start),
    end: end_of(frame, timber, timber.end),
  }
}

fn end_of(frame: Frame, timber: Timber, at: Point) -> End {
  tenon = frame.joints.first_where(joint => joint.tenon.timber == timber.id and joint.at == at)
  End { at, into: tenon.map(joint => frame.timbers[joint.mortise.timber].mark) }
}
