import ../share/changes { after, entry_by, finished, refusal }
import ../share/design { king_post_barn }

// All that makes a frame the one that it is, without its ids or its work.
pub fn described(frame: Frame) -> List<Text> {
  var lines = frame.order.map(id => {
    lift = frame.lifts[id]
    "{lift.name} hangs on {lift.hangs_on.map(it => frame.lifts[it].name).sorted().join("+")}"
  })

  timbers = frame.timbers.map(it => {
    size = "{it.section.width} by {it.section.depth}"
    "{it.title()} in {frame.lifts[it.lift].name}, {size}, {spelled(it.start)} to {spelled(it.end)}"
  })

  joints = frame.joints.map(it => {
    (tenon, mortise) = (frame.timbers[it.tenon.timber], frame.timbers[it.mortise.timber])
    "{tenon.mark} into {mortise.mark} at {spelled(it.at)} in {frame.lifts[it.lift].name}"
  })

  lines.append(timbers.sorted() + joints.sorted())
  lines
}

fn spelled(point: Point) -> Text { "{point.x} {point.y} {point.z}" }

// An upright timber, whose foot and top may be tenoned.
fn post(lift: Str, mark: Str, x: Int, foot: Text?, top: Text?) -> Row {
  start = End { at: Point { x, y: 0, z: 0 }, into: foot }
  end = End { at: Point { x, y: 0, z: 96 }, into: top }
  Row { lift, mark, name: "Post", section: Section { width: 6, depth: 8 }, start, end }
}

test "a joint is in the later lift, which hangs on the earlier, whichever has the tenon" {
  frame = frame_of([
    post("Étage", "A", 1, none, "c"),
    post("Roof", "B", 2, "a", none),
    post("Porch", "C", 3, none, none),
    post("éTAGE", "D", 4, "A", none),
  ])

  expect described(frame) == [
    "Étage hangs on ",
    "Roof hangs on Étage",
    "Porch hangs on Étage",
    "Post A in Étage, 6 by 8, 1 0 0 to 1 0 96",
    "Post B in Roof, 6 by 8, 2 0 0 to 2 0 96",
    "Post C in Porch, 6 by 8, 3 0 0 to 3 0 96",
    "Post D in Étage, 6 by 8, 4 0 0 to 4 0 96",
    "A into C at 1 0 96 in Porch",
    "B into A at 2 0 0 in Roof",
    "D into A at 4 0 0 in Étage",
  ]
}

test "every barn that can be set out comes back from its rows" {
  barn = king_post_barn(each(2..=8), each(false, true))
  claim can_be_listed(barn)
  expect described(frame_of(rows_of(barn))) == described(barn)
}

test "a barn's rows leave its work behind" {
  worked = after(finished([0, 2]), entry_by("lead", :condemn(0, "Rot")))
  frame = frame_of(rows_of(worked))
  expect described(frame) == described(worked) and frame == changes.as_set_out(frame)
}

// Few values, so that lifts and joints overlap.
pub type Few = Int where 0 <= it < 6
pub data Sketch { lift: Few, foot: Few?, top: Few? }
pub type Sketches = List<Sketch> where 2 <= it.size <= 6

// No tenon goes into its own timber.
pub fn sketched(sketches: Sketches) -> List<Row> {
  List.filled_by(sketches.size, id => {
    Sketch { lift, foot, top } = sketches[id]
    into =
      [foot, top].map(it => it.map(n => "m{(id + 1 + n % (sketches.size - 1)) % sketches.size}"))
    post("Lift {lift}", "M{id}", id, into[0], into[1])
  })
}

test "however a frame is reordered, its joints follow their timbers, and it comes back" (
  sketches: Sketches,
  moves: List<(Few, Few)>,
) {
  var frame = frame_of(sketched(sketches))
  for (lift, place) in moves {
    if lift >= frame.order.size or place >= frame.order.size or frame.order[place] == lift {
      continue
    }

    // A move is refused just when it would put a joint ahead of one of its timbers.
    move = entry_by("lead", :move_lift(lift, place))
    order = after(frame, move).order
    would_stand = frame.joints.all(joint => [joint.mortise, joint.tenon].all(half => {
      (order.find(frame.timbers[half.timber].lift) else never)
        <= (order.find(joint.lift) else never)
    }))

    expect (refusal(frame, move.action, "lead", is_lead: true) is none) == would_stand
    if would_stand { frame = after(frame, move) }
  }

  claim can_be_listed(frame)
  expect frame.is_sound() and described(frame_of(rows_of(frame))) == described(frame)
}
