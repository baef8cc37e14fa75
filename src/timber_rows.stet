// A frame as the rows of a timber list, which have one timber each.
import unicode
import ../share/frames { Frame, Lift, Section, Timber }
import ../share/joints { Half, Joint, LiftId, Point }

// `into` is the mark of the timber that this end is tenoned into.
pub data End { at: Point, into: Text? }

pub data Row { lift: Text, mark: Text, name: Text, section: Section, start: End, end: End }

// Headings, marks and lifts match if this is the same for both.
pub fn key(word: Str) -> Text { unicode.name_key(word) }

// The frame that a list with no faults describes, with no work on it.
pub fn frame_of(rows: [Row]) -> Frame {
  names = lift_names(rows)
  timbers = timbers_of(rows, names)
  joints = joints_of(rows, timbers)
  lifts = List.filled_by(names.size, id => {
    Lift { id, name: names[id], hangs_on: supports(id, timbers, joints) }
  })

  Frame { lifts, timbers, joints, order: lifts.map(lift => lift.id) }
}

// In the order in which they first appear, and spelled as they are there.
fn lift_names(rows: [Row]) -> List<Text> {
  var names = List<Text>()
  for row in rows {
    if not names.any(name => key(name) == key(row.lift)) { names.push(row.lift) }
  }

  names
}

fn timbers_of(rows: [Row], lift_names: [Text]) -> List<Timber> {
  lifts = lift_names.map(name => key(name))
  List.filled_by(rows.size, id => {
    Row { lift, mark, name, section, start, end } = rows[id]
    lift_id = lifts.find(key(lift)) else panic("every row's lift has a name")
    Timber { id, lift: lift_id, mark, name, section, start: start.at, end: end.at }
  })
}

// A joint belongs to the later of its two timbers' lifts, whichever has the tenon.
fn joints_of(rows: [Row], timbers: [Timber]) -> List<Joint> {
  marks = rows.map(row => key(row.mark))
  var joints = List<Joint>()
  for tenoned, row in rows {
    for end in [row.start, row.end] {
      into = end.into else continue
      mortised = marks.find(key(into)) else panic("a tenon into an unknown mark is a fault")
      joints.push(Joint {
        id: joints.size,
        lift: max(timbers[mortised].lift, timbers[tenoned].lift),
        at: end.at,
        mortise: Half { timber: mortised },
        tenon: Half { timber: tenoned },
      })
    }
  }

  joints
}

// The earlier lifts that this one's joints reach into.
fn supports(lift: LiftId, timbers: [Timber], joints: [Joint]) -> List<LiftId> {
  var found = List<LiftId>()
  for earlier in 0..lift {
    is_reached = joints.any(joint => {
      joint.lift == lift
        and min(timbers[joint.mortise.timber].lift, timbers[joint.tenon.timber].lift) == earlier
    })

    if is_reached { found.push(earlier) }
  }

  found
}

// A frame's rows, in its present raising order.
pub fn rows_of(frame: Frame) -> List<Row> {
  frame.timbers
    .sorted_by(timber => frame.order.find(timber.lift) else panic("every lift is in the order"))
    .map(timber => row_of(frame, timber))
}

fn row_of(frame: Frame, timber: Timber) -> Row {
  Row {
    lift: frame.lifts[timber.lift].name,
    mark: timber.mark,
    name: timber.name,
    section: timber.section,
    start: end_of(frame, timber, timber.start),
    end: end_of(frame, timber, timber.end),
  }
}

fn end_of(frame: Frame, timber: Timber, at: Point) -> End {
  tenon = frame.joints.first_where(joint => joint.tenon.timber == timber.id and joint.at == at)
  End { at, into: tenon.map(joint => frame.timbers[joint.mortise.timber].mark) }
}
