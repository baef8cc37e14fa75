// Whether a file is a timber list that can be loaded, and if it isn't, what's wrong with it.
import unicode
import ../share/frames { Section }
import ../share/joints { Point }
import ../share/list_limits {
  furthest, longest_mark, longest_name, longest_reach, most_bytes, most_lifts, most_timbers,
  thickest,
}
import ./reach { Span, comes_near }
import ./sheet { Column, Line, Sheet, whole_number }
import ./timber_rows { End, Row, key }

const most_faults_shown = 20

// The columns for each of a timber's ends.
table Tip | x: Column | y: Column | z: Column | into: Column {
  start   | :x1       | :y1       | :z1       | :into1
  end     | :x2       | :y2       | :z2       | :into2
}

// Each is a sentence, and they're in row order.
pub data Faults { shown: List<Text> = [], has_more: Bool = false }

pub fn Faults.sentences(self) -> List<Text> {
  if @has_more { @shown + ["There are more faults after these."] } else { @shown }
}

fn Faults.add(edit self, row: Size, what: Str) {
  if @shown.size < most_faults_shown { @shown.push("Row {row}: {what}") } else { @has_more = true }
}

pub fn checked_rows(file: [u8]) -> List<Row> fails Faults {
  claim if succeeds { file.size <= 500_000 and 1 <= result.size <= 400 }
  claim if fails faults { 1 <= faults.shown.size <= 20 }

  // No list loads with a tenon that couldn't reach the timber that it goes into.
  claim if succeeds { all_tenons_reach(result) }

  if file.size > most_bytes {
    fail Faults { shown: ["The file has over {most_bytes.with_commas()} bytes."] }
  }

  text = file.utf8() else fail Faults { shown: ["The file isn't UTF-8. Save it as “CSV UTF-8”."] }
  list = sheet.read(text)
  var faults = Faults {}, links = Links(list), rows = List<Row?>()
  check_headings(list, edit faults)
  spec spans = links.spans
  for count, line in list.lines {
    invariant rows.size == count and (count <= most_timbers or not faults.shown.is_empty())
    invariant faults.shown.size <= 20 and if faults.has_more { not faults.shown.is_empty() }
    invariant identical(links.spans, spans) and links.knows_all_marks == has_all_marks(list)
    invariant if faults.shown.is_empty() {
      every i in 0..count {
        (if rows[i] is some(row) { is_read_from(list, list.lines[i], row) })
          and if has_all_marks(list) { is_measured(spans, list, list.lines[i]) }
      }
    }

    if faults.has_more { break }
    if count == most_timbers {
      faults.add(line.number, "A list can't have over {most_timbers} timbers.")
    }

    rows.push(read_row(list, line, edit faults))
    links.check(list, line, edit faults)
  }

  if list.broken_row is some(number) {
    faults.add(number, "A quote or a line break is out of place, so the rest can't be read.")
  }

  if not faults.shown.is_empty() { fail faults }
  if rows.is_empty() { fail Faults { shown: ["The list has no timbers."] } }
  checked = rows.map(row => row else panic("a row that can't be read has a fault"))
  proof measured_tenons_reach(list, spans, checked)
  checked
}

spec fn all_tenons_reach(rows: [Row]) -> Bool {
  every row in rows {
    reaches_its_timber(rows, row.start) and reaches_its_timber(rows, row.end)
  }
}

spec fn reaches_its_timber(rows: [Row], end: End) -> Bool {
  if end.into is some(mark) {
    any row in rows {
      key(row.mark) == key(mark) and comes_near(row.start.at, row.end.at, end.at)
    }
  }
}

fn check_headings(list: Sheet, edit faults: Faults) {
  headings = list.headings else return
  keys = headings.cells.map(cell => key(cell))
  for column in Column.all {
    count = keys.count(it => it == column.name)
    if count == 0 {
      faults.add(headings.number, "There's no {column.name} column.")
    }

    if count > 1 {
      faults.add(headings.number, "There's more than one {column.name} column.")
    }
  }
}

// ## A row by itself
// Each of these gives none only if there's a fault, which is in the headings if a column is
// missing.

fn read_row(list: Sheet, line: Line, edit faults: Faults) -> Row? {
  claim faults.follow(old faults)
  claim if faults.shown.is_empty() and result is some(row) { is_read_from(list, line, row) }

  lift = read_word(list, line, :lift, longest_name, edit faults)
  mark = read_word(list, line, :mark, longest_mark, edit faults)
  name = read_word(list, line, :name, longest_name, edit faults)
  width = read_inches(list, line, :width, 1, thickest, edit faults)
  depth = read_inches(list, line, :depth, 1, thickest, edit faults)
  start = read_point(list, line, :start, edit faults)
  end = read_point(list, line, :end, edit faults)
  if start is not none and start == end {
    faults.add(line.number, "This timber has no length, since its ends are at the same place.")
  }

  Row {
    lift: try lift,
    mark: try mark,
    name: try name,
    section: Section { width: try width, depth: try depth },
    start: End { at: try start, into: filled_in(list, line, :into1) },
    end: End { at: try end, into: filled_in(list, line, :into2) },
  }
}

fn read_word(list: Sheet, line: Line, column: Column, longest: Int, edit faults: Faults) -> Text? {
  claim faults.follow(old faults)
  claim if result is some(word) { list.cell(line, column) == word }

  word = try list.cell(line, column)
  flaw = flaw_in(word, longest) else return word
  faults.add(line.number, "The {column.name} {flaw}.")
  none
}

fn flaw_in(word: Str, longest: Int) -> Text? {
  if word.is_empty() { return "is blank" }
  if word.char_count() > longest { return "{quoted(word)} has over {longest} characters" }
  for (at, c) in unicode.char_indices(word) {
    if unicode.category(c) is :control {
      return "has a line break, a tab or another control character"
    }

    if at == 0 and not (unicode.is_letter(c) or unicode.is_digit(c)) {
      return "{quoted(word)} doesn't begin with a letter or a digit"
    }
  }

  none
}

fn read_point(list: Sheet, line: Line, tip: Tip, edit faults: Faults) -> Point? {
  claim faults.follow(old faults) and result == point_in(list, line, tip)

  for column in [tip.x, tip.y, tip.z] {
    _ = read_inches(list, line, column, -furthest, furthest, edit faults)
  }

  point_in(list, line, tip)
}

fn point_in(list: Sheet, line: Line, tip: Tip) -> Point? {
  Point {
    x: try inches_in(try list.cell(line, tip.x), -furthest, furthest),
    y: try inches_in(try list.cell(line, tip.y), -furthest, furthest),
    z: try inches_in(try list.cell(line, tip.z), -furthest, furthest),
  }
}

fn inches_in(cell: Str, least: Int, most: Int) -> Int? {
  inches = try whole_number(cell)
  if least <= inches <= most { inches } else { none }
}

fn read_inches(
  list: Sheet,
  line: Line,
  column: Column,
  least: Int,
  most: Int,
  edit faults: Faults,
) -> Int? {
  cell = try list.cell(line, column)
  if inches_in(cell, least, most) is some(inches) { return inches }

  found = if cell.is_empty() { "blank" } else { quoted(cell) }
  rule = "a number that rounds to {least} to {most} inches"
  faults.add(line.number, "The {column.name} is {found}, and has to be {rule}.")
  none
}

fn filled_in(list: Sheet, line: Line, column: Column) -> Text? {
  cell = try list.cell(line, column)
  if cell.is_empty() { none } else { cell }
}

// A cell may be as long as the file.
fn quoted(cell: Str) -> Text {
  start = cell.first_bytes(60)
  if start.size < cell.size { "“{start}…”" } else { "“{cell}”" }
}

// ## A row among the others
// A row with a fault of its own still counts as a timber, so that one slip makes one fault.

data Links {
  // From the whole list. Marks and lifts are here by their keys.
  first_rows: Map<Text, Size> = Map(),
  spans: Map<Text, List<Span?>> = Map(),  // One for each row that has the mark.
  mortised: Set<Text> = Set(),
  knows_all_marks: Bool,
  knows_all_tenons: Bool,

  // From the rows that have been checked.
  lifts: Set<Text> = Set(),
  joined: Set<(Size, Size)> = Set(),
}

fn has_all_marks(list: Sheet) -> Bool { list.broken_row is none and list.places.has(:mark) }

fn Links.new(list: Sheet) -> Links {
  claim result.knows_all_marks == has_all_marks(list) and are_spans_in(list, result.spans)

  knows_all_marks = has_all_marks(list)
  knows_all_tenons = knows_all_marks and list.places.has(:into1) and list.places.has(:into2)
  var links = Links { knows_all_marks, knows_all_tenons }
  for line in list.lines {
    if filled_in(list, line, :mark) is some(mark) {
      _ = links.first_rows.get_or_insert(key(mark), line.number)
      links.spans.get_or_insert(key(mark), []).push(span_in(list, line))
    }

    for into in tenons(list, line) { links.mortised.add(key(into)) }
  }

  links
}

// The marks that a row's ends are tenoned into.
fn tenons(list: Sheet, line: Line) -> List<Text> {
  Tip.all.filter_map(tip => filled_in(list, line, tip.into))
}

fn Links.check(edit self, list: Sheet, line: Line, edit faults: Faults) {
  claim faults.follow(old faults)
  claim identical(@spans, old @spans) and @knows_all_marks == old @knows_all_marks
  claim if faults.shown.is_empty() and @knows_all_marks { is_measured(@spans, list, line) }

  if filled_in(list, line, :lift) is some(lift) and @lifts.add(key(lift)) {
    if @lifts.size == most_lifts + 1 {
      faults.add(
        line.number,
        "A list can't have over {most_lifts} lifts, and {quoted(lift)} is one more.",
      )
    }
  }

  mark = list.cell(line, :mark) else ""
  if @first_rows.get(key(mark)) is some(first) and first != line.number {
    faults.add(line.number, "The mark {quoted(mark)} is already used in row {first}.")
  }

  @check_tenon(list, line, :start, edit faults)
  @check_tenon(list, line, :end, edit faults)
  if @knows_all_tenons and tenons(list, line).is_empty() and not @mortised.has(key(mark)) {
    faults.add(
      line.number,
      "This timber has no mortise or tenon, so the score would never miss it.",
    )
  }
}

fn Links.check_tenon(edit self, list: Sheet, line: Line, tip: Tip, edit faults: Faults) {
  (row, into) = (line.number, filled_in(list, line, tip.into) else return)
  match @first_rows.get(key(into)) {
    none => if @knows_all_marks {
      faults.add(row, "It's tenoned into {quoted(into)}, but no timber has that mark.")
    }
    some(other) if other == row => faults.add(row, "{quoted(into)} is tenoned into itself.")
    some(other) => if not @joined.add((min(row, other), max(row, other))) {
      faults.add(row, "This is a second joint between this timber and {quoted(into)}.")
    } else if point_in(list, line, tip) is some(at) and is_out_of_reach(@spans[key(into)], at) {
      gap = "over {longest_reach} inches from that end of {quoted(list.cell(line, :mark) else "")}"
      faults.add(row, "The {tip.into.name} is {quoted(into)}, which is {gap}.")
    }
  }
}

// It's none if the row has a fault in these numbers.
fn span_in(list: Sheet, line: Line) -> Span? {
  (start, end) = (try point_in(list, line, :start), try point_in(list, line, :end))
  if start == end { none } else { Span { start, end } }
}

// If a mark is repeated, a tenon may be meant for any of its timbers.
fn is_out_of_reach(spans: [Span?], at: Point) -> Bool {
  spans.all(it => it is some(span) and not span.is_near(at))
}

// ## For the proof that tenons reach

// No fault has been lost, and no more are shown than may be.
spec fn Faults.follow(self, earlier: Faults) -> Bool {
  earlier.shown.size <= @shown.size <= max(20, earlier.shown.size)
    and if @has_more and not earlier.has_more { not @shown.is_empty() }
}

// The row has the line's mark, ends and tenons.
spec fn is_read_from(list: Sheet, line: Line, row: Row) -> Bool {
  list.places.has(:mark)
    and (if filled_in(list, line, :mark) is some(mark) { mark == row.mark })
    and span_in(list, line) == Span { start: row.start.at, end: row.end.at }
    and point_in(list, line, :start) == row.start.at
    and point_in(list, line, :end) == row.end.at
    and filled_in(list, line, :into1) == row.start.into
    and filled_in(list, line, :into2) == row.end.into
}

// Each span is that of a line with its mark.
spec fn are_spans_in(list: Sheet, spans: Map<Text, List<Span?>>) -> Bool {
  every mark_key, its_spans in spans {
    every span in its_spans {
      any line in list.lines {
        filled_in(list, line, :mark) is some(mark)
          and key(mark) == mark_key
          and span_in(list, line) == span
      }
    }
  }
}

// Each of the line's tenons is near one of its mark's spans, if their numbers can be read.
spec fn is_measured(spans: Map<Text, List<Span?>>, list: Sheet, line: Line) -> Bool {
  every tip: Tip {
    if filled_in(list, line, tip.into) is some(into) and point_in(list, line, tip) is some(at) {
      spans.get(key(into)) is some(its_spans) and any it in its_spans {
        if it is some(span) and span.start != span.end { comes_near(span.start, span.end, at) }
      }
    }
  }
}

proof fn measured_tenons_reach(list: Sheet, spans: Map<Text, List<Span?>>, rows: [Row]) {
  require are_spans_in(list, spans) and rows.size == list.lines.size
  require every i, row in rows {
    is_read_from(list, list.lines[i], row) and is_measured(spans, list, list.lines[i])
  }

  claim all_tenons_reach(rows)
}
