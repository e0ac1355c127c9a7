import ./examples { two_jobs }

test "the table has a dated row for each number that changed" {
  expect table_of_former_numbers(two_jobs().finished).lines() == [
    "date,job,former,new,reason",
    "2020-01-05,1,85.1,85.2,corrected",
    "2020-01-05,1,85.1a,85.2a,followed its parent",
    "2020-01-05,1,85.1b,85.2b,followed its parent",
    "2020-01-09,2,85.2a,85.3,corrected",
    "2020-01-09,2,85.2b,85.2,corrected",
  ]
}

test "a table of any bytes can be read for its jobs" (contents: List<u8>) {
  _ = latest_job_in_table(contents)
}

test "a job is found in a table that was saved as UTF-16" {
  text = table_of_former_numbers(two_jobs().finished)
  var contents: List<u8> = [0xff, 0xfe]
  for byte in text.bytes { contents.put_le16(u16(byte)) }
  expect latest_job_in_table(contents) == 2
}

// Each line is quoted if the spreadsheet expected another separator, and so took it for one cell.
type Quoting = no_quotes | each_cell | each_line
type Encoding = utf8 | utf16_le | utf16_be

fn line_of(cells: [Text], separator: Str, quoting: Quoting) -> Text {
  match quoting {
    :no_quotes => cells.join(separator)
    :each_cell => cells.map(cell => "\"{cell}\"").join(separator)
    :each_line => "\"{cells.join(separator)}\""
  }
}

fn encoded(text: Str, encoding: Encoding) -> List<u8> {
  if encoding is :utf8 { return text.bytes }
  var units = List<u16>(), contents = List<u8>()
  units.extend_utf16("\u{feff}{text}")
  for unit in units {
    if encoding is :utf16_le { contents.put_le16(unit) } else { contents.put_be16(unit) }
  }

  contents
}

test "a table shows the same jobs, however a spreadsheet has saved it" {
  job_count = each(0, 2)
  var rows = csv.rows(table_of_former_numbers(two_jobs().finished[..job_count]), ',')
  separator = each(",", ";", "\t")
  decimals = each("", if separator == "," { ".00" } else { ",00" })
  for edit row in rows[1..] { row[1].add(decimals) }
  if each(false, true) { rows.insert(0, ["Job", "the jugs", "", "", ""]) }

  quoting = each(Quoting.all)
  text = rows.map(row => line_of(row, separator, quoting)).join(each("\n", "\r\n", "\r"))
  expect (latest_job_in_table(encoded(text, each(Encoding.all))) else 0) == job_count
}

// A total isn't a job's row, though 9.00 could be an object number.
expect latest_job_in_table("date,job,former,new,reason\ntotal,9.00,,,\n") is none
