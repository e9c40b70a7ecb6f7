// Reads a spreadsheet of folders, as a CSV file or as cells that were copied from one.
import calls
import csv
import email { Email }
import time
import unicode
import ../share/folder_path { FolderPath }
import ../share/person { Name, Person }
import ../share/space { Space }
import ./folder { Description }
import ./listing { NewFolder }
import ./shown { Details }

// Other writers wait while a sheet is saved, so a longer one has to come in parts.
const max_lines = 5_000

const required_columns: List<Text> = ["path", "size", "email"]

// Cells that are pasted or typed have quotes that strict CSV doesn't allow, as in `3.5" disks`.
const leniency = csv.Leniency { quotes: :allow_stray, trim_around_quotes: true }

pub type Outcome = ready(NewFolder) | refused(reason: Text)

// `path` is as it was typed, to help someone find the line.
pub data Line { number: Int, path: Text, outcome: Outcome }

type BadCell { reason: Text }

// Fails if the sheet can't be read at all. A line that's wrong is only refused by itself.
pub fn read(text: Str) -> List<Line> {
  read_lines(text) catch csv.ParseError(problem) {
    fail calls.invalid("Line {problem.line} can't be read: {problem.kind.message()}.")
  }
}

fn read_lines(text: Str) -> List<Line> {
  separator = separator_of(text)
  repaired = csv.repair(text, separator, leniency)
  typed_lines = repaired.lines()
  var rows = csv.reader(repaired, separator), lines = List<Line>()
  rows.max_cells = 200
  columns = if rows.next() { rows.row.map(column_name) } else { [] }
  if required_columns.first_where(name => not columns.has(name)) is some(missing) {
    fail calls.invalid("The first line has to name the columns, and it has no “{missing}”.")
  }

  check_quotes(rows, typed_lines, separator, most_folders: 0)
  while rows.next() {
    check_quotes(rows, typed_lines, separator, most_folders: 1)
    if rows.row.all(cell => cell.is_blank()) { continue }
    if lines.size == max_lines {
      fail calls.invalid("Import up to {max_lines.with_commas()} folders at a time.")
    }

    row = Row { columns, cells: rows.row }
    outcome = Outcome.ready(row.to_folder()) catch bad { :refused(bad.reason) }
    lines.push(Line { number: rows.line, path: row.cell("path"), outcome })
  }

  lines
}

const separators: List<csv.Separator> = [',', '\t', ';', '|']

// The headings settle it. A guess also goes by the rows, whose cells may be full of commas.
fn separator_of(text: Str) -> csv.Separator {
  first_line = text.trim().cut('\n').0.replace("\"", "")
  fitting = separators.first_where(separator => {
    columns = first_line.split(separator).list().map(column_name)
    required_columns.all(name => columns.has(name))
  })

  fitting else csv.guess_separator(text)
}

// A stray quote, such as a ditto mark, makes one cell of all that comes before the next quote. This
// fails if the row that was just read has taken in a folder that way.
fn check_quotes(rows: csv.Reader, typed_lines: [Str], separator: csv.Separator, most_folders: Int) {
  line_breaks = rows.row.sum(cell => cell.bytes.count(byte => byte == '\n'))
  spanned = typed_lines[rows.line - 1..rows.line + line_breaks]
  if spanned.count(typed => looks_like_folder(typed, separator)) > most_folders {
    fail calls.invalid(
      "Line {rows.line} can't be read: its quote runs on over another folder's line."
    )
  }
}

fn looks_like_folder(line: Str, separator: csv.Separator) -> Bool {
  cells = line.split(separator).list()
  cells.size >= required_columns.size and cells.any(cell => unicode.trim(cell).starts_with("/"))
}

fn column_name(heading: Str) -> Text { unicode.trim(heading).lower_ascii().replace(" ", "_") }

type Row { columns: [Text], cells: [Text] }

// A cell that's missing counts as blank.
fn Row.cell(self, column: Str) -> Text {
  position = @columns.find(column) else return ""
  unicode.trim(@cells.get(position) else "")
}

fn Row.to_folder(self) -> NewFolder {
  // An unquoted comma would otherwise shift the later cells into the wrong columns.
  if @cells.size > @columns.size { refuse("This line has more cells than there are columns.") }

  NewFolder {
    path: FolderPath.read(@cell("path"))
      else refuse("The path has to be a full one, such as /projects/ocean."),
    details: @details(),
    last_user: @last_user(),
  }
}

fn Row.details(self) -> Details {
  day = @cell("last_used")
  last_used = time.Date.read(day)
  if last_used is none and day != "" { refuse("Write the date as in 2021-06-30.") }

  Details {
    size: Space.read(@cell("size"))
      else refuse("Write the size with its unit, as in 820 GB or 1.5T. The most is 100 PB."),
    description: Description.of(@cell("description")) else refuse("The description is too long."),
    last_used,
  }
}

fn Row.last_user(self) -> Person {
  address = Email.read(@cell("email")) else refuse("The email address isn't valid.")
  name = if @cell("name") == "" { address.local_part } else { @cell("name") }
  Person { name: Name.of(name) else refuse("The name is too long."), email: address }
}

fn refuse(reason: Str) -> never { fail BadCell { reason } }
