// Reads the registrar's corrections from a CSV file, as a spreadsheet saves it.
import csv
import ./corrections { Change, Corrections }
import ./numbers { Number }
import ./refusal { Refusal, refuse_if_any }

// Only the columns "former" and "new" are read, so any others may be in any encoding.
pub fn parse(contents: [u8]) -> Corrections {
  read_rows(contents.utf8_lossy()) catch csv.ParseError(e) { fail Refusal { reasons: ["{e}"] } }
}

fn read_rows(text: Str) -> Corrections {
  var rows = csv.named_reader(text, csv.guess_separator(text))
  former_column = find_column(rows.names, "former")
  new_column = find_column(rows.names, "new")

  var all = Corrections.new(), reasons = List<Text>()
  while rows.next() {
    if rows.row.all(cell => cell.is_blank()) { continue }
    add_row(edit all, rows.row[former_column], rows.row[new_column]) catch Refusal(refusal) {
      for reason in refusal.reasons { reasons.push("line {rows.line}: {reason}") }
    }
  }

  refuse_if_any(reasons)
  if all.new_by_former.is_empty() { fail Refusal { reasons: ["there are no corrections"] } }
  all
}

fn find_column(names: [Text], wanted: Str) -> Size {
  matches = names.map(name => name.trim().equals_no_case_ascii(wanted))
  if matches.find(true) is some(column) and matches.count(is_match => is_match) == 1 {
    return column
  }

  fail Refusal { reasons: ["the first row must have one column named {wanted}"] }
}

fn add_row(edit all: Corrections, former: Str, new: Str) {
  change = Change { former: read_number(former), new: read_number(new) }
  all.add(change) catch clash {
    reason = match clash {
      :corrected_twice => "{change.former} is corrected twice"
      :given_twice => "{change.new} is given to two objects"
    }

    fail Refusal { reasons: [reason] }
  }
}

fn read_number(cell: Str) -> Number {
  Number.read(cell.trim())
    else fail Refusal { reasons: ["\"{cell}\" isn't one object number, such as 1985.12.3a"] }
}
