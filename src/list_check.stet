// Whether a file is a timber list that can be loaded, and if it isn't, what's wrong with it.
import unicode
import ../share/frames { Section }
import ../share/joints { Point }
import ../share/list_limits { most_bytes, most_lifts, most_timbers }
import ./sheet { Column, Line, Sheet, whole_number }
import ./timber_rows { End, Row, key }

const most_faults_shown = 20
const longest_mark = 8
const longest_name = 40
const thickest = 36
const furthest = 2400

// Each is a sentence, and they're in row order.
pub data Faults { shown: List<Text> = [], has_more: Bool = false }

pub fn Faults.sentences(self) -> List<Text> {
  if @has_more { @shown + ["There are more faults after these."] } else { @shown }
}

fn Faults.add(edit self, row: Size, what: Str) {
  if @shown.size < most_faults_shown { @shown.push("Row {row}: {what}") } else { @has_more = true }
}

pub fn checked_rows(file: [u8]) -> List<Row> fails Faults {
  claim if succeeds { file.size <= 500_000 and 1 <= result.size <= 400 }
  claim if fails faults { 1 <= faults.shown.size <= 20 }

  // No list loads with a tenon that couldn't reach the timber that it goes into.
  claim if succeeds {
    every row in result {
      reaches_its_timber(result, row.start) and reaches_its_timber(result, row.end)
    }
  }

  if file.size > most_bytes {
    fail Faults { shown: ["The file has over {most_bytes.with_commas()} bytes."] }
  }

  text = file.utf8() else fail Faults { shown: ["The file isn't UTF-8. Save it as “CSV UTF-8”."] }
  list = sheet.read(text)
  var faults = Faults {}, links = Links(list), rows = List<Row?>()
  check_headings(list, edit faults)
  for count, line in list.lines {
    invariant rows.size == count and (count <= most_timbers or not faults.shown.is_empty())

    if faults.has_more { break }
    if count == most_timbers {
      faults.add(line.number, "A list can't have over {most_timbers} timbers.")
    }

    rows.push(read_row(list, line, edit faults))
    links.check(list, line, edit faults)
  }

  if list.broken_row is some(number) {
    faults.add(number, "A quote or a line break is out of place, so the rest can't be read.")
  }

  if not faults.shown.is_empty() { fail faults }
  if rows.is_empty() { fail Faults { shown: ["The list has no timbers."] } }
  rows.map(row => row else panic("a row that can't be read has a fault"))
}

spec fn reaches_its_timber(rows: [Row], end: End) -> Bool {
  if end.into is some(mark) {
    any row in rows {
      key(row.mark) == key(mark) and comes_near(row.start.at, row.end.at, end.at)
    }
  }
}

// Some point between a and b, which is part / whole of the way, is within 24 inches of `at`.
spec fn comes_near(a: Point, b: Point, at: Point) -> Bool {
  any whole: Int {
    any part: Int {
      0 <= part <= whole and whole > 0 and is_near_at(a, b, at, part, whole)
    }
  }
}

spec fn is_near_at(a: Point, b: Point, at: Point, part: Int, whole: Int) -> Bool {
  x = whole * (at.x - a.x) - part * (b.x - a.x)
  y = whole * (at.y - a.y) - part * (b.y - a.y)
  z = whole * (at.z - a.z) - part * (b.z - a.z)
  x * x + y * y + z * z <= 24 * 24 * whole * whole
}

fn check_headings(list: Sheet, edit faults: Faults) {
  headings = list.headings else return
  keys = headings.cells.map(cell => key(cell))
  for column in Column.all {
    count = keys.count(it => it == column.name)
    if count == 0 {
      faults.add(headings.number, "There's no {column.name} column.")
    }

    if count > 1 {
      faults.add(headings.number, "There's more than one {column.name} column.")
    }
  }
}

// ## A row by itself
// Each of these gives none only if there's a fault, which is in the headings if a column is
// missing.

fn read_row(list: Sheet, line: Line, edit faults: Faults) -> Row? {
  lift = read_word(list, line, :lift, longest_name, edit faults)
  mark = read_word(list, line, :mark, longest_mark, edit faults)
  name = read_word(list, line, :name, longest_name, edit faults)
  width = read_inches(list, line, :width, 1, thickest, edit faults)
  depth = read_inches(list, line, :depth, 1, thickest, edit faults)
  start = read_point(list, line, [:x1, :y1, :z1], edit faults)
  end = read_point(list, line, [:x2, :y2, :z2], edit faults)
  if start is not none and start == end {
    faults.add(line.number, "This timber has no length, since its ends are at the same place.")
  }

  Row {
    lift: try lift,
    mark: try mark,
    name: try name,
    section: Section { width: try width, depth: try depth },
    start: End { at: try start, into: filled_in(list, line, :into1) },
    end: End { at: try end, into: filled_in(list, line, :into2) },
  }
}

fn read_word(list: Sheet, line: Line, column: Column, longest: Int, edit faults: Faults) -> Text? {
  word = try list.cell(line, column)
  flaw = flaw_in(word, longest) else return word
  faults.add(line.number, "The {column.name} {flaw}.")
  none
}

fn flaw_in(word: Str, longest: Int) -> Text? {
  if word.is_empty() { return "is blank" }
  if word.char_count() > longest { return "{quoted(word)} has over {longest} characters" }
  for (at, c) in unicode.char_indices(word) {
    if unicode.category(c) is :control {
      return "has a line break, a tab or another control character"
    }

    if at == 0 and not (unicode.is_letter(c) or unicode.is_digit(c)) {
      return "{quoted(word)} doesn't begin with a letter or a digit"
    }
  }

  none
}

fn read_point(list: Sheet, line: Line, columns: [Column], edit faults: Faults) -> Point? {
  x = read_inches(list, line, columns[0], -furthest, furthest, edit faults)
  y = read_inches(list, line, columns[1], -furthest, furthest, edit faults)
  z = read_inches(list, line, columns[2], -furthest, furthest, edit faults)
  Point { x: try x, y: try y, z: try z }
}

fn read_inches(
  list: Sheet,
  line: Line,
  column: Column,
  least: Int,
  most: Int,
  edit faults: Faults,
) -> Int? {
  cell = try list.cell(line, column)
  if whole_number(cell) is some(inches) and least <= inches <= most { return inches }

  found = if cell.is_empty() { "blank" } else { quoted(cell) }
  rule = "a number that rounds to {least} to {most} inches"
  faults.add(line.number, "The {column.name} is {found}, and has to be {rule}.")
  none
}

fn filled_in(list: Sheet, line: Line, column: Column) -> Text? {
  cell = try list.cell(line, column)
  if cell.is_empty() { none } else { cell }
}

// A cell may be as long as the file.
fn quoted(cell: Str) -> Text {
  start = cell.first_bytes(60)
  if start.size < cell.size { "“{start}…”" } else { "“{cell}”" }
}

// ## A row among the others
// A row with a fault of its own still counts as a timber, so that one slip makes one fault.

data Links {
  // From the whole list. Marks and lifts are here by their keys.
  first_rows: Map<Text, Size> = Map(),
  mortised: Set<Text> = Set(),
  knows_all_marks: Bool,
  knows_all_tenons: Bool,

  // From the rows that have been checked.
  lifts: Set<Text> = Set(),
  joined: Set<(Size, Size)> = Set(),
}

fn Links.new(list: Sheet) -> Links {
  knows_all_marks = list.broken_row is none and list.places.has(:mark)
  knows_all_tenons = knows_all_marks and list.places.has(:into1) and list.places.has(:into2)
  var links = Links { knows_all_marks, knows_all_tenons }
  for line in list.lines {
    if filled_in(list, line, :mark) is some(mark) {
      _ = links.first_rows.get_or_insert(key(mark), line.number)
    }

    for into in tenons(list, line) { links.mortised.add(key(into)) }
  }

  links
}

// The marks that a row's ends are tenoned into.
fn tenons(list: Sheet, line: Line) -> List<Text> {
  [Column.into1, :into2].filter_map(column => filled_in(list, line, column))
}

fn Links.check(edit self, list: Sheet, line: Line, edit faults: Faults) {
  if filled_in(list, line, :lift) is some(lift) and @lifts.add(key(lift)) {
    if @lifts.size == most_lifts + 1 {
      faults.add(
        line.number,
        "A list can't have over {most_lifts} lifts, and {quoted(lift)} is one more.",
      )
    }
  }

  mark = list.cell(line, :mark) else ""
  if @first_rows.get(key(mark)) is some(first) and first != line.number {
    faults.add(line.number, "The mark {quoted(mark)} is already used in row {first}.")
  }

  for into in tenons(list, line) { @check_tenon(line.number, into, edit faults) }
  if @knows_all_tenons and tenons(list, line).is_empty() and not @mortised.has(key(mark)) {
    faults.add(
      line.number,
      "This timber has no mortise or tenon, so the score would never miss it.",
    )
  }
}

fn Links.check_tenon(edit self, row: Size, into: Str, edit faults: Faults) {
  match @first_rows.get(key(into)) {
    none => if @knows_all_marks {
      faults.add(row, "It's tenoned into {quoted(into)}, but no timber has that mark.")
    }
    some(other) if other == row => faults.add(row, "{quoted(into)} is tenoned into itself.")
    some(other) => if not @joined.add((min(row, other), max(row, other))) {
      faults.add(row, "This is a second joint between this timber and {quoted(into)}.")
    }
  }
}
