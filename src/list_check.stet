// Whether a file is a timber list that can be loaded, and if it isn't, what's wrong with it.
import ../share/list_limits { longest_reach, most_bytes, most_lifts, most_timbers }
import ./drafts { Draft, Tip, quoted }
import ./reach { Ruler, all_tenons_reach, is_measured, may_reach }
import ./sheet { Column, Sheet }
import ./timber_rows { Row, key }

const most_faults_shown = 20

// Each is a sentence, and they're in row order.
pub data Faults { shown: List<Text> = [], has_more: Bool = false }

pub fn Faults.sentences(self) -> List<Text> {
  if @has_more { @shown + ["There are more faults after these."] } else { @shown }
}

pub fn checked_rows(file: [u8]) -> List<Row> fails Faults {
  claim if succeeds { file.size <= 500_000 and 1 <= result.size <= 400 }
  claim if fails faults { 1 <= faults.shown.size <= 20 }

  // No list loads with a tenon that couldn't reach the timber that it goes into.
  claim if succeeds { all_tenons_reach(result) }

  if file.size > most_bytes {
    fail Faults { shown: ["The file has over {most_bytes.with_commas()} bytes."] }
  }

  text = file.utf8() else fail Faults { shown: ["The file isn't UTF-8. Save it as “CSV UTF-8”."] }
  list = sheet.read(text)
  drafts = list.lines.map(line => Draft(list, line))
  found = first_faults(list, drafts)
  if not found.is_empty() {
    shown = found[..min(found.size, most_faults_shown)]
    fail Faults { shown, has_more: shown.size < found.size }
  }

  if drafts.is_empty() { fail Faults { shown: ["The list has no timbers."] } }
  rows = drafts.map(draft => draft.row() else panic("a row that can't be read has a fault"))
  proof reach.measured_tenons_reach(drafts, rows)
  rows
}

// The list's faults, until there are more than can be shown.
fn first_faults(list: Sheet, drafts: [Draft]) -> List<Text> {
  claim if result.is_empty() {
    drafts.size <= 400 and if list.has(:mark) { drafts.all(it => is_measured(drafts, it)) }
  }

  (links, ruler) = (Links(list, drafts), Ruler(drafts))
  var faults = heading_faults(list), earlier = Earlier {}
  for count, draft in drafts {
    invariant if faults.is_empty() {
      count <= most_timbers
        and if links.knows_all_marks {
          every i in 0..count { is_measured(drafts, drafts[i]) }
        }
    }

    if faults.size > most_faults_shown { break }
    if count == most_timbers {
      faults.push(in_row(draft.row_number(), "A list can't have over {most_timbers} timbers."))
    }

    its_faults = draft.faults() + links.faults(ruler, draft, edit earlier)
    faults.append(its_faults.map(fault => in_row(draft.row_number(), fault)))
  }

  if list.broken_row is some(number) {
    faults.push(
      in_row(number, "A quote or a line break is out of place, so the rest can't be read.")
    )
  }

  faults
}

fn in_row(number: Size, fault: Str) -> Text { "Row {number}: {fault}" }

fn heading_faults(list: Sheet) -> List<Text> {
  headings = list.headings else return []
  keys = headings.cells.map(cell => key(cell))
  Column.all.filter_map(column => match keys.count(it => it == column.name) {
    0 => some(in_row(headings.number, "There's no {column.name} column."))
    1 => none
    else => some(in_row(headings.number, "There's more than one {column.name} column."))
  })
}

// ## A row among the others
// A row with a fault of its own still counts as a timber, so that one slip makes one fault. Marks
// and lifts are kept by their keys.

// From the whole list.
data Links {
  first_rows: Map<Text, Size> = Map(),
  mortised: Set<Text> = Set(),
  knows_all_marks: Bool,
  knows_all_tenons: Bool,
}

// From the rows that have been checked. A joint is here as its two timbers' rows.
data Earlier { lifts: Set<Text> = Set(), joints: Set<(Size, Size)> = Set() }

fn Links.new(list: Sheet, drafts: [Draft]) -> Links {
  knows_all_marks = list.broken_row is none and list.has(:mark)
  knows_all_tenons = knows_all_marks and list.has(:into1) and list.has(:into2)
  var first_rows = Map<Text, Size>(), mortised = Set<Text>()
  for draft in drafts {
    if draft.filled_in(:mark) is some(mark) {
      _ = first_rows.get_or_insert(key(mark), draft.row_number())
    }

    for tip in Tip.all { mortised.add(key(draft.filled_in(tip.into) else continue)) }
  }

  Links { first_rows, mortised, knows_all_marks, knows_all_tenons }
}

fn Links.faults(self, ruler: Ruler, draft: Draft, edit earlier: Earlier) -> List<Text> {
  claim if result.is_empty() and @knows_all_marks {
    every tip: Tip { may_reach(ruler.drafts, draft, tip) }
  }

  var faults = List<Text>()
  if draft.filled_in(:lift) is some(lift) and earlier.lifts.add(key(lift)) {
    if earlier.lifts.size == most_lifts + 1 {
      faults.push("A list can't have over {most_lifts} lifts, and {quoted(lift)} is one more.")
    }
  }

  mark = draft.filled_in(:mark) else ""
  if @first_rows.get(key(mark)) is some(first) and first != draft.row_number() {
    faults.push("The mark {quoted(mark)} is already used in row {first}.")
  }

  if @tenon_fault(ruler, draft, :start, edit earlier) is some(it) { faults.push(it) }
  if @tenon_fault(ruler, draft, :end, edit earlier) is some(it) { faults.push(it) }
  has_no_tenon = Tip.all.all(tip => draft.filled_in(tip.into) is none)
  if @knows_all_tenons and has_no_tenon and not @mortised.has(key(mark)) {
    faults.push("This timber has no mortise or tenon, so the score would never miss it.")
  }

  faults
}

fn Links.tenon_fault(self, ruler: Ruler, draft: Draft, tip: Tip, edit earlier: Earlier) -> Text? {
  (row, into) = (draft.row_number(), try draft.filled_in(tip.into))
  other = @first_rows.get(key(into)) else {
    if not @knows_all_marks { return none }
    return "It's tenoned into {quoted(into)}, but no timber has that mark."
  }

  if other == row { return "{quoted(into)} is tenoned into itself." }
  if not earlier.joints.add((min(row, other), max(row, other))) {
    return "This is a second joint between this timber and {quoted(into)}."
  }

  if not ruler.is_out_of_reach(draft, tip) { return none }
  gap = "over {longest_reach} inches from that end of {quoted(draft.filled_in(:mark) else "")}"
  "The {tip.into.name} is {quoted(into)}, which is {gap}."
}
