// The table of former numbers: writing it from the history, and checking the one that's on disk.
import csv
import ./collection { Collection, history_name, table_name }
import ./history { History, Job }
import ./numbers { Number }
import ./refusal { Refusal, refuse_if_any }

const headings: List<Text> = ["date", "job", "former", "new", "reason"]

// A later job only adds rows, so an earlier table is always the start of a later one.
fn table_of_former_numbers(jobs: [Job]) -> Text {
  var rows = csv.Writer.for_programs(',', line_ending: :lf)
  rows.write_row(headings)
  for index, job in jobs {
    for change in job.renumbering.changes {
      if change.former == change.new { continue }
      is_corrected = job.corrections.new_by_former.has(change.former)
      reason = if is_corrected { "corrected" } else { "followed its parent" }
      rows.write_row(["{job.date}", "{index + 1}", "{change.former}", "{change.new}", reason])
    }
  }

  rows.take_text()
}

// Whether the table that was last read is the start of this one.
pub spec fn keeps_the_table(text: Str) -> Bool {
  last Collection.load_table returned present and text.bytes.starts_with(present)
}

// Returns the table for these jobs, if writing it would lose nothing that's in the present one.
pub fn checked_table(collection: Collection, jobs: [Job]) -> Text {
  claim if succeeds { keeps_the_table(result) }

  text = table_of_former_numbers(jobs)
  present = collection.load_table()
  if text.bytes.starts_with(present) { return text }
  refuse_if_any(advice_on_lost_jobs(present, jobs.size))
  fail Refusal {
    reasons: [
      "{table_name} doesn't match {history_name}",
      "if the table was edited, move it aside, and it will be written again",
    ],
  }
}

// The table is written just before a job is saved as finished, so it may have the rows of one
// that's being reversed.
pub fn take_back_rows(collection: Collection, finished: List<Job>, reversed: Job) {
  if collection.load_table() == table_of_former_numbers(finished + [reversed]).bytes {
    collection.save_table(table_of_former_numbers(finished))
  }
}

// Says so if the table shows that this history is missing or is an older copy. The table may then
// be the only record left.
pub fn lost_jobs(collection: Collection, history: History) -> List<Text> {
  advice_on_lost_jobs(collection.load_table(), history.job_count())
}

fn advice_on_lost_jobs(contents: [u8], job_count: Int) -> List<Text> {
  latest = latest_job_in_table(contents) else return []
  if latest <= job_count { return [] }
  [
    "{table_name} has a row for job {latest}, which {history_name} doesn't have",
    "restore {history_name} from the original folder or from the latest backup",
  ]
}

// The latest job that the table has a row for. People edit the table and spreadsheets save it in
// their own ways, so nothing here is an error, and a line that isn't a job's row is passed over.
pub fn latest_job_in_table(contents: [u8]) -> Int? {
  // Only ASCII matters here, which UTF-16 spells with a zero byte beside it.
  text = contents.filter(byte => byte is not 0 | 0xfe | 0xff).utf8_lossy().replace("\r", "\n")
  var rows = lenient_rows(text)

  // A spreadsheet that expects another separator takes each line for one cell.
  if rows.all(row => row.size <= 1) {
    rows = lenient_rows(rows.map(row => row.join("")).join("\n"))
  }

  column = job_column(rows) else 1
  rows.filter_map(row => job_of(row, column)).max()
}

// A title may say "job" too, so this goes by the row with the most headings.
fn job_column(rows: [List<Text>]) -> Int? {
  headers = rows.filter(row => row.any(is_job_heading))
  header = try headers.max_by(row => row.count(cell => headings.has(cell.lower_ascii())))
  header.find_where(is_job_heading)
}

fn is_job_heading(cell: Text) -> Bool { cell.equals_no_case_ascii("job") }

fn job_of(row: [Text], column: Int) -> Int? {
  job = try row.get(column)
  has_object = row.any(cell => cell != job and Number.read(cell) is not none)
  if has_object { whole_number(job) } else { none }
}

// Reads 2, 2.00 or 2,00.
fn whole_number(cell: Str) -> Int? {
  text = cell.replace(",", ".")
  (whole, decimals) = text.cut('.')
  if (decimals else "").bytes.all(digit => digit == '0') { whole.to_int() } else { none }
}

fn lenient_rows(text: Str) -> List<List<Text>> {
  separator = csv.guess_separator(text)

  // One stray quote mustn't hide the rows after it.
  rows: List<List<Text>> = csv.rows(text, separator) catch _ {
    text.lines().map(line => line.split(separator).map(cell => "{cell}"))
  }

  rows.map(row => row.map(cell => "{cell.trim().trim_chars("\"")}"))
}
