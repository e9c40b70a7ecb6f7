// Reads a spreadsheet of folders, as a CSV file or as cells that were copied from one.
import calls
import csv
import email { Email }
import time
import unicode
import ../share/folder_path { FolderPath }
import ../share/person { Name, Person }
import ../share/space { Space }
import ./folder { Description }
import ./listing { NewFolder }
import ./shown { Details }

// Other writers wait while a sheet is saved, so a longer one has to come in parts.
const max_lines = 5_000

// Only a new folder needs an address, so a sheet that updates listed ones can do without.
fn required_columns(is_updating: Bool) -> List<Text> {
  if is_updating { ["path", "size"] } else { ["path", "size", "email"] }
}

const known_columns: List<Text> = ["path", "size", "email", "name", "last_used", "description"]

// Cells that are pasted or typed have quotes that strict CSV doesn't allow, as in `3.5" disks`.
const leniency = csv.Leniency { quotes: :allow_stray, trim_around_quotes: true }

pub data Sheet { lines: List<Line>, unread: List<UnreadColumn> }

// `path` is as it was typed, to help someone find the line.
pub data Line { number: Int, path: Text, content: Content }

pub type Content = new_folder(NewFolder) | scan(id: Text, Scan) | refused(reason: Text)

// What a scan of the disks found of a listed folder. The rest of its line is ignored.
pub data Scan { path: FolderPath, size: Space, last_used: time.Date? }

// A column that isn't read, since its heading is unknown or an earlier column's. The first is 1.
pub data UnreadColumn { key number: Int, heading: Text, is_repeat: Bool }

// A sheet's first line that isn't empty, and where it is among the lines. `columns` has the name
// that each typed heading stands for.
type Headings { index: Int, separator: csv.Separator, typed: List<Text>, columns: List<Text> }

type BadCell { reason: Text }
type Unreadable = open_quote | malformed(csv.ErrorKind)

// When updating, a line is read as a scan if `listed_id` finds its folder, or else as a new one.
// Each line is read by itself, so a stray quote such as a ditto mark can't take in the next one.
// Fails if the sheet can't be read at all. A line that's wrong is only refused by itself.
pub fn read(text: Str, is_updating: Bool, listed_id: fn(FolderPath) -> Text?) -> Sheet {
  claim if succeeds {
    every line in result.lines {
      if line.content is :scan(id, scan) { is_updating and listed_id(scan.path) == id }
    }
  }

  plain = with_plain_endings(text)
  typed_lines = plain.lines()
  headings = headings_in(plain, typed_lines, is_updating)

  var lines = List<Line>()
  for index in headings.index + 1..typed_lines.size {
    (typed, number) = (typed_lines[index], index + 1)
    if typed.is_empty() { continue }
    lines.push(read_line(typed, number, headings, is_updating, listed_id) else continue)
    if lines.size > max_lines {
      fail calls.invalid("Import up to {max_lines.with_commas()} folders at a time.")
    }
  }

  Sheet { lines, unread: headings.unread() }
}

// Leaves out any column whose heading is blank.
fn Headings.unread(self) -> List<UnreadColumn> {
  var seen = Set<Text>(), unread = List<UnreadColumn>()
  for position, name in @columns {
    is_repeat = seen.has(name)
    if known_columns.has(name) and not is_repeat {
      seen.add(name)
    } else if name != "" {
      heading = unicode.trim(@typed[position])
      unread.push(UnreadColumn { number: position + 1, heading, is_repeat })
    }
  }

  unread
}

// An old Mac ends a line with CR alone, and some programs double the CR of a CR LF.
fn with_plain_endings(text: Str) -> Text {
  text.replace("\r\r\n", "\n").replace("\r\n", "\n").replace("\r", "\n")
}

// The lines of a pasted list that aren't blank, each once.
pub fn distinct_lines(text: Str) -> List<Text> {
  var found = Set<Text>()
  for line in with_plain_endings(text).split('\n') {
    typed = unicode.trim(line)
    if not typed.is_empty() { found.add(typed) }
  }

  found.into_list()
}

// Reads one of those as a cell under "path". It's split only at tabs, so a path may have a comma.
pub fn path_in(typed: Str) -> FolderPath? {
  cells = cells_in(typed, '\t') catch _ { return none }
  if cells is [cell] { FolderPath.read(cell) } else { none }
}

fn headings_in(plain: Str, typed_lines: [Str], is_updating: Bool) -> Headings {
  required = required_columns(is_updating)
  index = typed_lines.find_where(line => not line.is_empty()) else 0
  (typed, number) = (typed_lines.get(index) else "", index + 1)
  separator = separator_in(typed, required) else csv.guess_separator(plain)
  cells = cells_in(typed, separator) catch fault {
    fail calls.invalid(match fault {
      :open_quote => "Line {number} can't be read: it ends inside a quoted cell."
      :malformed(kind) => "Line {number} can't be read: {kind.message()}."
    })
  }

  columns = cells.map(column_name)
  if required.first_where(name => not columns.has(name)) is some(missing) {
    fail calls.invalid("The first line has to name the columns, and it has no “{missing}”.")
  }

  Headings { index, separator, typed: cells, columns }
}

// Returns none if its cells are all blank.
fn read_line(
  typed: Str,
  number: Int,
  headings: Headings,
  is_updating: Bool,
  listed_id: fn(FolderPath) -> Text?,
) -> Line? {
  Headings { separator, columns, .. } = headings
  cells = cells_in(typed, separator) catch fault {
    reason: Text = match fault {
      :open_quote => "This line ends inside a quoted cell. A cell can't have a line break."
      :malformed(kind) => "This line can't be read: {kind.message()}."
    }

    return Line { number, path: likely_path(typed, separator, columns), content: :refused(reason) }
  }

  if cells.all(cell => cell.is_blank()) { return none }
  row = Row { columns, cells }
  content = row.content(is_updating, listed_id) catch bad { :refused(bad.reason) }
  Line { number, path: row.cell("path"), content }
}

fn cells_in(typed: Str, separator: csv.Separator) -> List<Text> {
  repaired = csv.repair(typed, separator, leniency)
  var rows = csv.reader(repaired, separator)
  rows.max_cells = 200
  _ = rows.next() catch problem {
    // The reader stops at a line's first fault, which may come before its open quote.
    if ends_in_quotes(typed, separator) { fail Unreadable.open_quote }
    fail Unreadable.malformed(problem.kind)
  }

  rows.row
}

fn ends_in_quotes(typed: Str, separator: csv.Separator) -> Bool {
  var repairer = csv.Repairer(separator, leniency, typed.size), repaired = List<u8>()
  repairer.add("{typed}\n", edit repaired)
  repairer.is_in_quotes()
}

// What's under the heading "path" if quotes are ignored. It's only shown, and never listed.
fn likely_path(typed: Str, separator: csv.Separator, columns: [Text]) -> Text {
  for position, cell in typed.split(separator) {
    if columns.get(position) == "path" { return unicode.trim(cell) }
  }

  ""
}

const separators: List<csv.Separator> = [',', '\t', ';', '|']

// The headings settle it. A guess also goes by the rows, whose cells may be full of commas.
fn separator_in(heading_line: Str, required: [Text]) -> csv.Separator? {
  unquoted = heading_line.replace("\"", "")
  separators.first_where(separator => {
    columns = unquoted.split(separator).list().map(column_name)
    required.all(name => columns.has(name))
  })
}

fn column_name(heading: Str) -> Text { unicode.trim(heading).lower_ascii().replace(" ", "_") }

type Row { columns: [Text], cells: [Text] }

// A cell that's missing counts as blank.
fn Row.cell(self, column: Str) -> Text {
  position = @columns.find(column) else return ""
  unicode.trim(@cells.get(position) else "")
}

fn Row.content(self, is_updating: Bool, listed_id: fn(FolderPath) -> Text?) -> Content {
  scan = @scan()
  if is_updating and listed_id(scan.path) is some(id) { return :scan(id, scan) }
  :new_folder(@to_folder(scan, is_updating))
}

fn Row.scan(self) -> Scan {
  // An unquoted comma would otherwise shift the later cells into the wrong columns.
  if @cells.size > @columns.size { refuse("This line has more cells than there are columns.") }

  path = FolderPath.read(@cell("path"))
    else refuse("The path has to be a full one, such as /projects/ocean.")

  day = @cell("last_used")
  last_used = time.Date.read(day)
  if last_used is none and day != "" { refuse("Write the date as in 2021-06-30.") }

  size = Space.read(@cell("size"))
    else refuse("Write the size with its unit, as in 820 GB or 1.5T. The most is 100 PB.")
  Scan { path, size, last_used }
}

fn Row.to_folder(self, scan: Scan, is_updating: Bool) -> NewFolder {
  Scan { path, size, last_used } = scan
  description = Description.of(@cell("description")) else refuse("The description is too long.")
  if is_updating and @cell("email") == "" {
    refuse("This folder isn't listed yet, so it needs an email address.")
  }

  NewFolder { path, details: Details { size, description, last_used }, last_user: @last_user() }
}

fn Row.last_user(self) -> Person {
  address = Email.read(@cell("email")) else refuse("The email address isn't valid.")
  name = if @cell("name") == "" { address.local_part } else { @cell("name") }
  Person { name: Name.of(name) else refuse("The name is too long."), email: address }
}

fn refuse(reason: Str) -> never { fail BadCell { reason } }
