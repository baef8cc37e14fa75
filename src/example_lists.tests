// Timber lists for other tests.
import csv

pub const headings = "lift,mark,name,width,depth,x1,y1,z1,into1,x2,y2,z2,into2"

// README.md's example.
pub const small_bent = """
  lift,mark,name,width,depth,x1,y1,z1,into1,x2,y2,z2,into2
  Sill,S1,Sill,8,8,0,0,0,,144,0,0,
  Bent,P1,"Post, north",7.5,7.5,0,0,0,S1,0,0,108,
  Bent,P2,"Post, south",7.5,7.5,144,0,0,S1,144,0,108,
  Bent,T1,Tie beam,6,8,0,0,96,P1,144,0,96,P2
  """

pub const shed = """
  lift,mark,name,width,depth,x1,y1,z1,into1,x2,y2,z2,into2
  Sills,S1,North sill,8,8,0,0,0,,0,120,0,
  Sills,S2,South sill,8,8,144,0,0,,144,120,0,
  Sills,S3,West sill,8,8,0,0,0,S1,144,0,0,S2
  Sills,S4,East sill,8,8,0,120,0,S1,144,120,0,S2
  West bent,P1,"Post, northwest",7.5,7.25,0,0,0,S1,0,0,108,L1
  West bent,P2,Post,8,8,144,0,0,S2,144,0,108,L2
  West bent,T1,Tie beam,6,8,0,0,96,P1,144,0,96,P2
  East bent,P3,Post,8,8,0,120,0,S1,0,120,108,L1
  East bent,P4,Post,8,8,144,120,0,S2,144,120,108,L2
  East bent,T2,Tie beam,6,8,0,120,96,P3,144,120,96,P4
  Plates,L1,North plate,6,8,0,-12.5,108,,0,132,108,
  Plates,L2,South plate,6,8,144,-12,108,,144,132,108,
  west BENT,B1,Brace,3,5,0,0,66, p1 ,30,0,96,T1
  """

// Some of the shed's timbers, and the joints of its post P1 and its brace B1.
pub const s1 = 0
pub const p1 = 4
pub const t1 = 6
pub const b1 = 12
pub const p1_into_s1 = 4
pub const p1_into_l1 = 5
pub const t1_into_p1 = 8
pub const b1_into_p1 = 16
pub const b1_into_t1 = 17

pub const low_bent = """
  lift,mark,name,width,depth,x1,y1,z1,into1,x2,y2,z2,into2
  Sills,S1,Sill,8,8,0,0,0,,0,120,0,
  Sills,S2,Sill,8,8,456,0,0,,456,120,0,
  Bent,P1,Post,8,8,0,0,0,S1,0,0,120,
  Bent,P2,Post,8,8,456,0,0,S2,456,0,120,
  Bent,T1,Tie beam,6,8,0,0,108,P1,456,0,108,P2
  Bent,B1,Brace,3,5,0,0,78,P1,30,0,108,T1
  Bent,B2,Brace,3,5,456,0,78,P2,426,0,108,T1
  """

// A 40-foot bent with a center post, whose braces have legs of this many inches.
pub fn wide_bent(leg: Int) -> Text {
  """
    lift,mark,name,width,depth,x1,y1,z1,into1,x2,y2,z2,into2
    Bent,P1,Post,8,8,0,0,0,,0,0,120,
    Bent,P2,Post,8,8,240,0,0,,240,0,120,
    Bent,P3,Post,8,8,480,0,0,,480,0,120,
    Bent,T1,Tie,8,8,0,0,108,P1,240,0,108,P2
    Bent,B1,Brace,3,5,0,0,{108 - leg},P1,{leg},0,108,T1
    Bent,B2,Brace,3,5,240,0,{108 - leg},P2,{240 - leg},0,108,T1
    Bent,T2,Tie,8,8,240,0,108,P2,480,0,108,P3
    Bent,B3,Brace,3,5,240,0,{108 - leg},P2,{240 + leg},0,108,T2
    Bent,B4,Brace,3,5,480,0,{108 - leg},P3,{480 - leg},0,108,T2
    """
}

pub fn cells_in(list: Str) -> List<List<Text>> {
  csv.rows(list, ',') catch _ { panic("it's CSV") }
}

pub fn as_csv(rows: [List<Text>]) -> Text {
  var writer = csv.Writer.for_programs(',')
  for row in rows { writer.write_row(row) }
  writer.take_text()
}

// The list with some cells changed, each of which is given by its row's mark and its column.
pub fn changed(list: Str, changes: [(Str, Str, Str)]) -> Text {
  var rows = cells_in(list)
  for (mark, column, cell) in changes {
    row = rows.find_where(it => it[1] == mark) else panic("no row has that mark")
    place = rows[0].find(column) else panic("there's no such column")
    rows[row][place] = cell
  }

  as_csv(rows)
}

pub fn shed_with_three_faults() -> Text {
  changed(shed, [("P2", "width", "0.4"), ("T1", "into2", "P9")])
    + "\nPlates,X1,Spare,4,4,0,0,0,,9,0,0,"
}

// The shed, as another spreadsheet might save it.
pub fn untidy_shed() -> Text {
  rows =
    cells_in(shed).map(row => row.reversed() + [if row[1] == "mark" { "species" } else { "Oak" }])
  "\u{feff}{as_csv(rows)},,,,,,,,,,,,,\r\n"
}

// A zigzag of bents, with marks and names as long as they may be. Each timber is tenoned into the
// next two, or at the far end into earlier ones.
pub fn long_barn(lift_count: Int = 30, timber_count: Int = 400) -> Text {
  var rows = cells_in(headings)
  for id in 0..timber_count {
    lift = id * lift_count / timber_count
    (x, y, low, high) = (id * 11 - 2200, "{lift * 6}", "{id % 2 * 92}", "{92 - id % 2 * 92}")
    rows.push([
      "Bent {(lift + 1).zero_pad(2)} of the long barn by the MILL WAY",
      long_mark(id),
      "Principal rafter, northwest wing, no.{id.zero_pad(3)}",
      "6",
      "8",
      "{x}",
      y,
      low,
      long_mark(if id + 3 < timber_count { id + 1 } else { id - 3 }),
      "{x + 11}",
      y,
      high,
      long_mark(if id + 2 < timber_count { id + 2 } else { id - 1 }),
    ])
  }

  as_csv(rows)
}

// A long barn whose names are as hard to fit as any, with no spaces and wide letters.
pub fn unbroken(list: Str) -> Text {
  list
    .replace(" of the long barn by the MILL WAY", "W".repeat(33))
    .replace("Principal rafter, northwest wing, no.", "W".repeat(37))
}

// A ridge, which is timber 0, and rafters that are each tenoned into it.
pub fn ridge_with(rafter_count: Int) -> Text {
  rafters = List.filled_by(rafter_count, id => {
    "Roof,R{id + 1},Rafter,3,5,{id % 2 * 288},{id / 2 * 12},0,,144,{id / 2 * 12},108,RIDGE"
  })

  "{headings}\nRoof,RIDGE,Ridge,8,12,144,0,108,,144,2400,108,\n{rafters.join("\n")}"
}

pub fn long_mark(id: Int) -> Text { "WMWM-{id.zero_pad(3)}" }
