// A row of a timber list with its numbers read, and the faults that it has by itself.
import unicode
import ../share/frames { Section }
import ../share/joints { Point }
import ../share/list_limits { furthest, longest_mark, longest_name, thickest }
import ./sheet { Column, Line, Sheet, column_count, whole_number }
import ./timber_rows { End, Row }

// The columns for each of a timber's ends.
pub table Tip | x: Column | y: Column | z: Column | into: Column {
  start       | :x1       | :y1       | :z1       | :into1
  end         | :x2       | :y2       | :z2       | :into2
}

const number_columns: List<Column> = [:width, :depth, :x1, :y1, :z1, :x2, :y2, :z2]

// `numbers` has a place for each column. They're small, since a file may have 250,000 rows.
pub type Draft { list: read Sheet, line: read Line, numbers: [i16?; column_count] }

pub fn Draft.new(list: Sheet, line: Line) -> Draft {
  // So a list that loads had the marks by which its tenons are measured.
  claim if result.filled_in(:mark) is not none { list.has(:mark) }

  var numbers: [i16?; column_count] = [none; column_count]
  for column in number_columns {
    cell = list.cell(line, column) else continue
    if not cell.is_empty() { numbers[Int(column)] = inches_in(cell, column) }
  }

  Draft { list, line, numbers }
}

fn inches_in(cell: Str, column: Column) -> i16? {
  (inches, (least, most)) = (try whole_number(cell), limits_of(column))
  if least <= inches <= most { i16(inches) } else { none }
}

fn limits_of(column: Column) -> (Int, Int) {
  if column is :width | :depth { (1, thickest) } else { (-furthest, furthest) }
}

// As the spreadsheet shows it.
pub fn Draft.row_number(self) -> Size { @line.number }

// It's none if the column is missing.
fn Draft.cell(self, column: Column) -> Str? { @list.cell(@line, column) }

pub fn Draft.filled_in(self, column: Column) -> Str? {
  cell = try @cell(column)
  if cell.is_empty() { none } else { cell }
}

// It's none if the cell isn't a number within its limits.
fn Draft.inches(self, column: Column) -> Int? { Int(try @numbers[Int(column)]) }

pub fn Draft.point(self, tip: Tip) -> Point? {
  Point { x: try @inches(tip.x), y: try @inches(tip.y), z: try @inches(tip.z) }
}

pub fn Draft.has_no_length(self) -> Bool { @point(:start) is some(at) and @point(:end) == at }

// It's none only if there's a fault, which is in the headings if a column is missing.
pub fn Draft.row(self) -> Row? {
  // The row has the line's mark, ends and tenons.
  claim if result is some(row) {
    @cell(:mark) == row.mark
      and @point(:start) == row.start.at
      and @filled_in(:into1) == row.start.into
      and @point(:end) == row.end.at
      and @filled_in(:into2) == row.end.into
  }

  Row {
    lift: try @filled_in(:lift),
    mark: try @filled_in(:mark),
    name: try @filled_in(:name),
    section: Section { width: try @inches(:width), depth: try @inches(:depth) },
    start: try @end(:start),
    end: try @end(:end),
  }
}

fn Draft.end(self, tip: Tip) -> End? {
  End { at: try @point(tip), into: @filled_in(tip.into).map(mark => Text(mark)) }
}

// ## Its own faults

// They're in the order of their columns.
pub fn Draft.faults(self) -> List<Text> {
  claim if @has_no_length() { not result.is_empty() }

  var faults = List<Text>()
  for column in [Column.lift, :mark, :name] {
    longest = if column is :mark { longest_mark } else { longest_name }
    flaw = flaw_in(@cell(column) else continue, longest) else continue
    faults.push("The {column.name} {flaw}.")
  }

  for column in number_columns {
    if @inches(column) is none and @cell(column) is some(cell) {
      faults.push(number_fault(column, cell))
    }
  }

  if @has_no_length() {
    faults.push("This timber has no length, since its ends are at the same place.")
  }

  faults
}

fn flaw_in(word: Str, longest: Int) -> Text? {
  if word.is_empty() { return "is blank" }
  if word.char_count() > longest { return "{quoted(word)} has over {longest} characters" }
  for (at, c) in unicode.char_indices(word) {
    if unicode.category(c) is :control {
      return "has a line break, a tab or another control character"
    }

    if at == 0 and not (unicode.is_letter(c) or unicode.is_digit(c)) {
      return "{quoted(word)} doesn't begin with a letter or a digit"
    }
  }

  none
}

fn number_fault(column: Column, cell: Str) -> Text {
  (found, (least, most)) = (if cell.is_empty() { "blank" } else { quoted(cell) }, limits_of(column))
  "The {column.name} is {found}, and has to be a number that rounds to {least} to {most} inches."
}

// A cell may be as long as the file.
pub fn quoted(cell: Str) -> Text {
  start = cell.first_bytes(60)
  if start.size < cell.size { "“{start}…”" } else { "“{cell}”" }
}
