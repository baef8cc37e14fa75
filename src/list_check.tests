import ../share/design { king_post_barn }
import ../share/frames { Section }
import ./example_lists {
  as_csv, cells_in, changed, headings, long_barn, shed, shed_with_three_faults, untidy_shed,
}
import ./timber_rows { described, frame_of, rows_of }

fn faults_in(file: [u8]) -> List<Text> {
  _ = checked_rows(file) catch faults { return faults.sentences() }
  []
}

test "the shed has 4 lifts, 13 timbers and 18 joints" {
  frame = frame_of(checked_rows(shed))
  expect frame.lifts.map(lift => lift.name) == ["Sills", "West bent", "East bent", "Plates"]
  expect frame.order.map(id => frame.joints_in(id).size) == [4, 6, 4, 4]
  expect frame.lifts.map(lift => lift.hangs_on) == [[], [0], [0], [1, 2]]
  expect frame.timbers.size == 13 and frame.timbers[10].start.y == -13
  expect frame.timbers[4].name == "Post, northwest"
  expect frame.timbers[4].section == Section { width: 8, depth: 7 }
  expect frame_of(checked_rows(untidy_shed())) == frame
}

test "faults come together, by the spreadsheet's rows" {
  expect faults_in(shed_with_three_faults()) == [
    "Row 7: The width is “0.4”, and has to be a number that rounds to 1 to 36 inches.",
    "Row 8: It's tenoned into “P9”, but no timber has that mark.",
    "Row 16: This timber has no mortise or tenon, so the score would never miss it.",
  ]
}

// All the faults of the shed with one cell changed.
fn after_changing(mark: Str, column: Str, cell: Str) -> Text {
  faults_in(changed(shed, [(mark, column, cell)])).join(" ")
}

test after_changing {
  "B1", "mark", "s1"        => "Row 14: The mark “s1” is already used in row 2."
  "T1", "into2", "P1"       => "Row 8: This is a second joint between this timber and “P1”."
  "S1", "into1", "S3"       => "Row 4: This is a second joint between this timber and “S1”."
  "T2", "into1", "T2"       => "Row 11: “T2” is tenoned into itself."
  "P3", "name", "=A1"       => "Row 9: The name “=A1” doesn't begin with a letter or a digit."
  "B1", "lift", "-West"     => "Row 14: The lift “-West” doesn't begin with a letter or a digit."
  "B1", "mark", ""          => "Row 14: The mark is blank."
  "B1", "mark", "123456789" => "Row 14: The mark “123456789” has over 8 characters."
  "B1", "mark", "Éééééééé"  => ""
  "B1", "name", "a\tb"      => "Row 14: The name has a line break, a tab or another control character."
  "S1", "y2", "0.4"         => "Row 2: This timber has no length, since its ends are at the same place."
  "S1", "z1", ""            => "Row 2: The z1 is blank, and has to be a number that rounds to -2400 to 2400 inches."
  "mark", "depth", "deep"   => "Row 1: There's no depth column."
  "mark", "mark", "tag"     => "Row 1: There's no mark column."
  "mark", "into2", " INTO1" => "Row 1: There's more than one into1 column. Row 1: There's no into2 column."
}

test "a tenon may be 24 inches from the timber that it goes into, and no more" {
  expect after_changing("T1", "into2", "P4")
    == "Row 8: The into2 is “P4”, which is over 24 inches from that end of “T1”."

  // The numbers are rounded first.
  expect after_changing("T1", "x2", each("120", "119.5")) == ""
  expect after_changing("T1", "x2", each("119", "119.49"))
    == "Row 8: The into2 is “P2”, which is over 24 inches from that end of “T1”."

  // P3's top is in line with the plate, but past its end.
  expect after_changing("L1", "y2", "96") == ""
  expect after_changing("L1", "y2", "95")
    == "Row 9: The into2 is “L1”, which is over 24 inches from that end of “P3”."
}

test "a tenon's reach is judged beside other faults, unless they leave nothing to measure" {
  far = "Row 8: The into2 is “P4”, which is over 24 inches from that end of “T1”."
  for (mark, column, cell, is_judged) in [
    ("P4", "width", "0", true),
    ("T1", "x1", "?", true),
    ("T1", "x2", "?", false),
    ("P4", "z2", "2401", false),
    ("mark", "y1", "why", false),
  ] {
    faults = faults_in(changed(shed, [("T1", "into2", "P4"), (mark, column, cell)]))
    expect faults.has(far) == is_judged and faults.size == if is_judged { 2 } else { 1 }
  }

  // With P2 and P4 both marked P2, each tie beam still reaches one of them.
  twins = [("P4", "mark", "P2"), ("T2", "into2", "P2")]
  expect faults_in(changed(shed, twins)) == ["Row 10: The mark “P2” is already used in row 7."]
}

test "a row's own faults come first, in the order of its columns, and then each end's reach" {
  strayed = changed(shed, [("T1", "into1", "P3"), ("T1", "into2", "P4")])
  far_end = "Row 8: The into2 is “P4”, which is over 24 inches from that end of “T1”."
  expect faults_in(strayed)
    == ["Row 8: The into1 is “P3”, which is over 24 inches from that end of “T1”.", far_end]
  expect faults_in(changed(strayed, [("T1", "width", "0"), ("T1", "x1", "?"), ("T1", "y1", "")]))
    == [
      "Row 8: The width is “0”, and has to be a number that rounds to 1 to 36 inches.",
      "Row 8: The x1 is “?”, and has to be a number that rounds to -2400 to 2400 inches.",
      "Row 8: The y1 is blank, and has to be a number that rounds to -2400 to 2400 inches.",
      far_end,
    ]
}

test "a timber with no length has its own tenons measured, but not those that go into it" {
  expect faults_in(changed(shed, [("P2", "z2", "0")])) == [
    "Row 7: This timber has no length, since its ends are at the same place.",
    "Row 7: The into2 is “L2”, which is over 24 inches from that end of “P2”.",
  ]
}

test "each limit is met by its last value, and broken by the next" {
  for (column, good, bad) in [
    ("name", "é".repeat(40), "é".repeat(41)),
    ("lift", "é".repeat(40), "é".repeat(41)),
    ("width", "0.5", "0.49"),
    ("width", "36.49", "36.5"),
    ("depth", "0.5", "0.49"),
    ("depth", "36.49", "36.5"),
    ("x1", "2400.49", "2400.5"),
    ("y1", "-2400.49", "-2400.5"),
    ("z2", "2400", "2401"),
  ] {
    // An end with no tenon may be anywhere.
    list = changed(shed, [("B1", if column == "z2" { "into2" } else { "into1" }, "")])
    expect faults_in(changed(list, [("B1", column, good)])) == []
    [fault] = faults_in(changed(list, [("B1", column, bad)])) else never
    expect fault.starts_with("Row 14: The {column} ")
  }
}

test "a list may have 30 lifts, 400 timbers and 500,000 bytes, and no more" {
  frame = frame_of(checked_rows(long_barn()))
  expect (frame.lifts.size, frame.timbers.size, frame.joints.size) == (30, 400, 800)
  expect faults_in(long_barn(30, 402)) == ["Row 402: A list can't have over 400 timbers."]
  expect faults_in(long_barn(30, 401)).size == 1
  expect faults_in(long_barn(31, 400)) == [
    "Row 390: A list can't have over 30 lifts, and “Bent 31 of the long barn by the MILL WAY” is one more.",
  ]

  full = shed + " ".repeat(500_000 - shed.size)
  expect faults_in(full) == [] and faults_in(full + " ") == ["The file has over 500,000 bytes."]
}

test "a file with no timbers, or that isn't UTF-8, is refused" {
  expect faults_in(each("", "\n,,\n", headings, "{headings}\n,,")) == ["The list has no timbers."]
  expect faults_in(concat([shed, [0xe9]])) == ["The file isn't UTF-8. Save it as “CSV UTF-8”."]
}

test "twenty faults are shown, and then that there are more" {
  count = each(20, 21, 60)
  rows = cells_in(long_barn(2, 60))
  faults = faults_in(changed(as_csv(rows), rows[1..count + 1].map(row => (row[1][..], "name", ""))))
  expect faults[..20] == List.filled_by(20, i => "Row {i + 2}: The name is blank.")
  expect faults[20..] == if count > 20 { ["There are more faults after these."] } else { [] }
}

test "a missing column or an open quote hides only what can't be judged without it" {
  expect faults_in(changed(shed, [("mark", "depth", ""), ("T2", "into1", "T9")])) == [
    "Row 1: There's no depth column.",
    "Row 11: It's tenoned into “T9”, but no timber has that mark.",
  ]

  // The plates that the posts go into are after the quote.
  expect faults_in(shed.replace("North sill", "").replace("East bent,T2", "\"East bent,T2")) == [
    "Row 2: The name is blank.",
    "Row 11: A quote or a line break is out of place, so the rest can't be read.",
  ]
}

test "every barn that can be set out loads from its download" {
  barn = king_post_barn(each(2..=8), each(false, true))
  expect described(frame_of(checked_rows(sheet.write(rows_of(barn))))) == described(barn)
}

// ## A plain model of the rules between rows

table Word | cell: Str  | same_as: Int {
  a        | "A"        | 0
  small_a  | " a"       | 0
  b        | "B,\"2\""  | 1
  c        | "Ç"        | 2
  small_c  | "c\u{327}" | 2
  d        | "1-01"     | 3
  e        | "E;'=1"    | 4
}

data Jotted { lift: Word, mark: Word, foot: Word?, top: Word?, is_after_a_gap: Bool }
type Jottings = List<Jotted> where 1 <= it.size <= 5

fn jotted_down(jottings: [Jotted]) -> Text {
  var rows = cells_in(headings)
  for it in jottings {
    if it.is_after_a_gap { rows.push([""]) }
    (foot, top) = (it.foot?.cell else "", it.top?.cell else "")
    rows.push([
      it.lift.cell,
      it.mark.cell,
      it.mark.cell,
      "4",
      "6",
      "0",
      "0",
      "0",
      foot,
      "0",
      "-1",
      "0",
      top,
    ])
  }

  as_csv(rows)
}

// The row of each fault, and each joint as the places of its tenon's and its mortise's timbers.
fn model(jottings: [Jotted]) -> (List<Int>, List<(Int, Int)>) {
  marks = jottings.map(it => it.mark.same_as)
  intos = jottings.map(it => [it.foot, it.top].filter_map(word => word?.same_as))
  var faults = List<Int>(), joints = List<(Int, Int)>(), row = 1
  for i, it in jottings {
    row += if it.is_after_a_gap { 2 } else { 1 }
    if marks[..i].has(marks[i]) { faults.push(row) }
    if intos[i].is_empty() and not intos.any(others => others.has(marks[i])) { faults.push(row) }
    for into in intos[i] {
      if marks.find(into) is some(j)
          and j != i
          and not joints.has((i, j))
          and not joints.has((j, i)) {
        joints.push((i, j))
      } else {
        faults.push(row)
      }
    }
  }

  (faults, joints)
}

fn expect_as_modeled(jottings: [Jotted]) {
  ((faults, joints), list) = (model(jottings), jotted_down(jottings))
  expect faults_in(list).map(fault => Text(fault.cut(':').0)) == faults.map(row => "Row {row}")
  if not faults.is_empty() { return }

  frame = frame_of(checked_rows(list))
  expect frame.is_sound()
    and frame.timbers.map(it => it.mark) == jottings.map(it => Text(it.mark.cell.trim()))
  expect frame.joints.map(it => (Int(it.tenon.timber), Int(it.mortise.timber))) == joints
  expect described(frame_of(checked_rows(sheet.write(rows_of(frame))))) == described(frame)
}

test "a made-up list has the faults that a plain model finds" (jottings: Jottings) {
  expect_as_modeled(jottings)
}

test "each way of tenoning three timbers is refused, or loads and loads again from its download" {
  (marks, intos) = ([Word.a, :b, :c], [none, some(Word.small_a), some(Word.b), some(Word.small_c)])
  lifts = each([Word.e, :e, :e], [Word.c, :d, :small_c], [Word.b, :a, :e])
  for ways in 0..4096 {
    expect_as_modeled(List.filled_by(3, i => {
      (foot, top) = (intos[(ways >> (4 * i)) % 4], intos[(ways >> (4 * i + 2)) % 4])
      Jotted { lift: lifts[i], mark: marks[i], foot, top, is_after_a_gap: false }
    }))
  }
}

// ## A plain model of a tenon's reach

type Nearby = Int where -30 <= it <= 30
type Place = (Nearby, Nearby, Nearby)

// This walks the timber in steps so fine that one of them is the nearest point.
fn is_reached(a: Place, b: Place, at: Place) -> Bool {
  steps = (b.0 - a.0).pow(2) + (b.1 - a.1).pow(2) + (b.2 - a.2).pow(2)
  for step in 0..=steps {
    x = a.0 * (steps - step) + b.0 * step - at.0 * steps
    y = a.1 * (steps - step) + b.1 * step - at.1 * steps
    z = a.2 * (steps - step) + b.2 * step - at.2 * steps
    if x * x + y * y + z * z <= (24 * steps).pow(2) { return true }
  }

  false
}

test "either end is refused just when it's out of reach of a timber at any angle" (
  a: Place,
  b: Place,
  at: Place,
) {
  if a == b { return }
  shift = each(0, 2370)
  ends = [a, b, at].map(it => "{it.0 + shift},{it.1 - shift},{it.2 + shift}")
  beam = "Bent,T,Beam,6,8,{ends[0]},,{ends[1]},"
  brace = each("Bent,B,Brace,3,5,{ends[2]},t,99,99,99,", "Bay,B,Brace,3,5,99,99,99,,{ends[2]},T")
  (list, row) = each(("{headings}\n{beam}\n{brace}", 3), ("{headings}\n{brace}\n{beam}", 2))
  expect faults_in(list).map(fault => Text(fault.cut(':').0))
    == if is_reached(a, b, at) { [] } else { ["Row {row}"] }
}
