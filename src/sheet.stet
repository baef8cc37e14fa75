// The cells of a timber list, as a spreadsheet saves them. list_check.stet judges what's in them.
import csv
import decimal
import unicode
import ./timber_rows { End, Row, key }

pub type Column = lift | mark | name | width | depth | x1 | y1 | z1 | into1 | x2 | y2 | z2 | into2

pub const column_count = Column.all.size

// `number` is the row's, as the spreadsheet shows it.
pub data Line { number: Size, cells: List<Text> }

pub data Sheet {
  headings: Line? = none,
  places: [Size?; column_count] = [none; column_count],  // Where each column's first heading is.
  lines: List<Line> = [],  // One for each timber.
  broken_row: Size? = none,  // A row that isn't CSV, after which nothing could be read.
}

const byte_order_mark = "\u{feff}"

pub fn read(text: Str) -> Sheet {
  leniency = csv.Leniency { quotes: :allow_bare, trim_around_quotes: true }
  repaired = csv.repair(text.strip_prefix(byte_order_mark) else text, ',', leniency)
  var reader = csv.reader_with_blank_lines(repaired, ','), sheet = Sheet {}, number: Size = 0
  loop {
    number += 1
    has_row = reader.next() catch _ {
      sheet.broken_row = number
      break
    }

    if not has_row { break }
    sheet.add(Line { number, cells: reader.row.map(cell => Text(unicode.trim(cell))) })
  }

  sheet
}

fn Sheet.add(edit self, take line: Line) {
  if @headings is not none {
    if Column.all.any(column => (@cell(line, column) else "") != "") { @lines.push(line) }
  } else if line.cells.any(cell => not cell.is_empty()) {
    keys = line.cells.map(cell => key(cell))
    for column in Column.all { @places[Int(column)] = keys.find(column.name) }
    @headings = line
  }
}

pub fn Sheet.has(self, column: Column) -> Bool { @places[Int(column)] is not none }

// It's none if there's no such column. A row may leave off its last cells, if they're blank.
pub fn Sheet.cell(self, line: Line, column: Column) -> Str? {
  from line

  if line.cells.get(try @places[Int(column)]) is some(cell) { cell[..] } else { "" }
}

// The nearest whole number, with halves going away from zero. It's none if this isn't a number, or
// is too large for an Int. This goes by the digits, since a float would take 0.49999999999999999
// for a half.
pub fn whole_number(cell: Str) -> Int? {
  written = try decimal.split(cell)
  (digits, scale) = written.significant()
  point = digits.size + scale  // How many digits are before the point.
  if point < 0 { return 0 }
  if point > 18 { return none }

  padded = digits.pad_end(point + 1, '0')
  size = (try "0{padded[..point]}".to_int()) + if padded[point] >= '5' { 1 } else { 0 }
  if written.is_negative { -size } else { size }
}

// Marks, names and lifts begin with a letter or a digit, so no cell can be taken for a formula.
// Excel needs the byte order mark to know that this is UTF-8.
pub fn write(rows: [Row]) -> Text {
  var writer = csv.Writer.for_programs(',')
  writer.write_row(Column.all.map(column => Text(column.name)))
  for row in rows {
    about = [row.lift, row.mark, row.name, "{row.section.width}", "{row.section.depth}"]
    writer.write_row(about + cells_of(row.start) + cells_of(row.end))
  }

  "{byte_order_mark}{writer.take_text()}"
}

fn cells_of(end: End) -> List<Text> { ["{end.at.x}", "{end.at.y}", "{end.at.z}", end.into else ""] }
