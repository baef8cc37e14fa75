import ../share/changes { small_barn }
import ./timber_rows { rows_of }

test whole_number {
  "7.5"                     => 8
  "7.25"                    => 7
  "-12.5"                   => -13
  "-12.49"                  => -12
  "+.5"                     => 1
  "-0.4"                    => 0
  "0.05"                    => 0
  "0"                       => 0
  "0012."                   => 12
  "1200"                    => 1200
  "999.5"                   => 1000
  "0.49999999999999999999"  => 0
  "1.42109E-14"             => 0
  "2.4E+03"                 => 2400
  "0e99999999999999999999"  => 0
  "1e99999999999999999999"  => none
  "1e-99999999999999999999" => 0
  ""                        => none
  "NaN"                     => none
  "7 1/2"                   => none
  "1,200"                   => none
  `8"`                      => none
}

test "any number of hundredths rounds as a float of it does" (hundredths: i32) {
  expect whole_number(decimal.text(hundredths, 2)) == (F64(hundredths) / 100.0).round().to_int()
}

fn marks(text: Str) -> List<(Size, Text)> {
  sheet = read(text)
  sheet.lines.map(line => (line.number, Text(sheet.cell(line, :mark) else "no column")))
}

test "rows are numbered as a spreadsheet numbers them, however its lines end" {
  lines = [
    "",
    `note, MARK ,name`,
    `"two{0}lines",A,Post`,
    "",
    " , ,",
    "only a note",
    `, "B, C" `,
    `,6" D,,more`,
    ",,Post",
  ]

  text = lines.join(each("\n", "\r\n", "\r")).replace("\{0}", "\n")
  expect marks(each("", byte_order_mark) + text) == [(3, "A"), (7, "B, C"), (8, `6" D`), (9, "")]
}

test "a quoted heading may follow the byte order mark" {
  expect marks("{byte_order_mark}\"mark\"\nA") == [(2, "A")]
}

test "reading stops at a row that isn't CSV" {
  sheet = read("mark\n\"A\nB\"\n\n{each(`"C`, `"C"D`)}\nE")
  expect sheet.lines.size == 1 and sheet.broken_row == 4
}

test "a list is written with its headings, and with marks just as they are" {
  lines = write(rows_of(small_barn())).split_text("\r\n").list()
  expect lines[0] == "{byte_order_mark}lift,mark,name,width,depth,x1,y1,z1,into1,x2,y2,z2,into2"
  expect lines[1] == "Bent 1,1-01,North post,8,10,0,0,0,,0,0,156,1-06"
  expect lines.size == 1 + 31 + 1
}
