import ./helpers/values { new_folder }

// Reads a sheet with the box unticked.
fn lines_in(text: Str) -> List<Line> { read(text, is_updating: false, _ => "id").lines }

// Reads a sheet of one line with the box ticked.
fn scanned(text: Str, is_listed: Bool) -> Content {
  [line] = read(text, is_updating: true, _ => if is_listed { "id" } else { none }).lines else never
  copy line.content
}

fn content_of(line: Str) -> Content {
  copy lines_in("path,size,email,last_used\n{line}")[0].content
}

test "columns are found by name, in any order, with commas or tabs" {
  text = """
    Email,Quota,Last used, PATH ,size,name,description
    Bo@example.com,9,2021-06-30,/ocean/,2 TB,Bo Chen,Tides
    """
  [line] = lines_in(text.replace(",", each(",", "\t"))) else never
  :new_folder(new) = line.content else never
  expect line.number == 2 and "{new.path}" == "/ocean"
  expect new.details.size.megabytes == 2_000_000 and new.details.description == "Tides"
  expect new.details.last_used == time.Date.of(2021, 6, 30)
  expect new.last_user.name == "Bo Chen" and "{new.last_user.email}" == "bo@example.com"
}

test "commas in the cells of a pasted sheet aren't taken for its separator" {
  cell = "\"Tides, waves, wind and rain, 2019, 2020\""
  text = "path\tdescription\tsize\temail\n/a\t{cell}\t1G\ta@b.org\n/b\t{cell}\t1G\ta@b.org"
  expect lines_in(text).map(line => line.content is :new_folder(_)) == [true, true]
}

test "a line needs only a path, a size and an address" {
  expect content_of("/ocean,1 TB,ann@example.com")
    == :new_folder(new_folder("/ocean", "ann", "1 TB"))
}

test "a wrong line says what's wrong with it" {
  (line, reason) = each(
    ("ocean,1 TB,ann@example.com", "The path has to be a full one, such as /projects/ocean."),
    (
      "/ocean,1000,ann@example.com",
      "Write the size with its unit, as in 820 GB or 1.5T. The most is 100 PB.",
    ),
    (
      "/ocean,101 PB,ann@example.com",
      "Write the size with its unit, as in 820 GB or 1.5T. The most is 100 PB.",
    ),
    ("/ocean,1 TB,ann", "The email address isn't valid."),
    ("/ocean,1 TB,ann@example.com,6/30/21", "Write the date as in 2021-06-30."),
    ("/ocean,1,5 TB,ann@example.com,", "This line has more cells than there are columns."),
  )
  expect content_of(line) == :refused(reason)
}

test "a line is refused if its description or its name is too long, and not cut short" {
  (column, limit) = each(("description", 300), ("name", 100))
  text = "path,size,email,{column}\n/a,1G,a@b.org,{"é".repeat(limit)}"
  expect lines_in(text)[0].content is :new_folder(_)
  expect lines_in("{text}é")[0].content == :refused("The {column} is too long.")
}

test "blank lines are skipped, and the rest keep their numbers" {
  expect lines_in("path,size,email\r\n\r\n,,\r\n/a,1G,a@b.org\r\n").map(line => line.number) == [4]
  text = "\npath,size,email\n\n/a,1G,a@b.org\n".replace("\n", each("\n", "\r", "\r\n", "\r\r\n"))
  expect lines_in(text).map(line => line.number) == [4]
}

test "a sheet is refused if it lacks a column or is too long" {
  expect lines_in(each("", "/ocean,1 TB,ann@example.com")) fails e
    and e.message.contains("no “path”")
  expect lines_in("path,size,email\n" + "x\n".repeat(5_000)).size == 5_000
  expect lines_in("path,size,email\n" + "x\n".repeat(5_001)) fails e
    and e.message == "Import up to 5,000 folders at a time."
}

fn ocean(megabytes: Int, last_used: time.Date? = none) -> Scan {
  Scan { path: FolderPath.read("/ocean") else never, size: Space { megabytes }, last_used }
}

test "a column that isn't read is named as it was typed, without its quotes or a byte-order mark" {
  text = "\u{feff}Owner  ID;path;\"Size; GB\";size;;owner  id\n"
  expect read(text, is_updating: true, _ => "id").unread.map(it => (it.number, it.heading))
    == [(1, "Owner  ID"), (3, "Size; GB"), (6, "owner  id")]
}

test "a sheet that updates needs only a path and a size, with any separator" {
  text = "size,path\n2 TB,/ocean/".replace(",", each(",", "\t", ";", "|"))
  expect scanned(text, is_listed: true) == :scan("id", ocean(2_000_000))
  expect scanned(text, is_listed: false)
    == :refused("This folder isn't listed yet, so it needs an email address.")
  expect lines_in(text) fails e and e.message.contains("no “email”")
  expect scanned("path,email", is_listed: true) fails e and e.message.contains("no “size”")
}

test "a line can update a folder whatever is wrong with its email, name or description" {
  rest = each(",,", "ann,,", "a@b.org,{"n".repeat(101)},", "a@b.org,,{"d".repeat(301)}")
  text = "path,size,last_used,email,name,description\n/ocean,1 GB,2021-06-30,{rest}"
  expect scanned(text, is_listed: true) == :scan("id", ocean(1_000, time.Date.of(2021, 6, 30)))
  expect scanned(text, is_listed: false) is :refused(_)
  expect lines_in(text)[0].content is :refused(_)
}

test "a line can't update a folder if its size or date is bad, or its cells may have shifted" {
  typed = each("/ocean,12,", "/ocean,,2021-06-30", "/ocean,2 TB,yesterday", "/ocean,2 TB,,x")
  content = scanned("path,size,last_used\n{typed}", is_listed: each(true, false))
  expect content is :refused(reason) and not reason.contains("email")
}

test "a quote inside a cell is kept, and doesn't stop the other lines" {
  (description, separator) = (each(`Disks of 3.5"`, `"Final" runs`), each(",", "\t"))
  text = "path,size,email,name,description\n/a,1G,a@b.org,,{description}\n/b,1G,a@b.org"
  lines = lines_in(text.replace(",", separator))
  expect lines[0].content is :new_folder(new) and new.details.description == description
  expect lines[1].content is :new_folder(_)
}

test "a quoted cell may follow a space, and a line may end as an old Mac's does" {
  [line] =
    lines_in("path, size, email, name{each("\n", "\r")}/a, 1G, a@b.org, \"Lee, Ann\"") else never
  expect line.content is :new_folder(new) and new.last_user.name == "Lee, Ann"
}

test "a quoted cell after a blank one stays in its column" {
  [line] = lines_in("path\tsize\temail\tname\tdescription\n/a\t1G\ta@b.org\t\t\"Tides\"") else never
  expect line.content is :new_folder(new) and new.details.description == "Tides"
}

test "two ditto marks don't hide the folder between them, or give its size and user to another" {
  text = "path,description,size,email\n/a,\",1G,ann@b.org\n/b,\",9T,bo@b.org"
  expect lines_in(text) == [
    Line { number: 2, path: "/a", content: :refused(open_quote) },
    Line { number: 3, path: "/b", content: :refused(open_quote) },
  ]
}

test "a line that ends inside a quoted cell is skipped, whatever else is wrong with it" {
  line = each(`"`, `"/ocean,1 TB`, `/ocean, "1 TB`, `"a""b" c,"open`, ",".repeat(300) + `"`)
  expect content_of(line) == :refused(open_quote)
}

test "a cell can't have a line break" {
  lines = lines_in(
    "path,size,email,description\n/a,1G,a@b.org,\"Tides{each("\n", "\r")}waves\"\n/b,1G,a@b.org"
  )
  expect lines.map(line => (line.number, line.content is :new_folder(_)))
    == [(2, false), (3, false), (4, true)]
}

test "a line that can't be read is skipped with its reason, and the next is listed" {
  (typed, reason) = each(
    (`/q/a,"a""b" c,1G,ann@uni.example`, text_after_quote),
    (`/q/a,"a""b" c,1G,ann@uni.example,"d"`, text_after_quote),
    ("/q/a" + ",x".repeat(200), "This line can't be read: a row has too many cells."),
  )
  lines = lines_in("path,description,size,email\n{typed}\n/q/b,Runs,2 GB,bo@uni.example")
  expect lines[0] == Line { number: 2, path: "/q/a", content: :refused(reason) }
  expect lines.size == 2 and lines[1].content is :new_folder(new) and "{new.path}" == "/q/b"
}

test "a sheet is refused, with the line's number, if its headings can't be read" {
  expect lines_in("\npath,size,email," + `"a""b" c` + "\n/a,1G,a@b.org") fails e
    and e.message == "Line 2 can't be read: there's text after a cell's closing quote."
  expect lines_in("path,size,email" + ",x".repeat(198) + "\n/a,1G,a@b.org") fails e
    and e.message == "Line 1 can't be read: a row has too many cells."
}

test "a quote in the headings doesn't hide the first folder" {
  expect lines_in("path,size,email,\"Notes\n/a,1G,a@b.org,\"\n/b,1G,a@b.org") fails e
    and e.message == "Line 1 can't be read: it ends inside a quoted cell."
  expect lines_in("\npath,size,email,\"Other\nnotes\"\n/a,1G,a@b.org") fails e
    and e.message == "Line 2 can't be read: it ends inside a quoted cell."
}

// What people write in a description, and what it's read as. That's none if it can't be read.
table Remark | typed: Str        | meant: Str? {
  blank      | ""                | ""
  plain      | "Tides"           | "Tides"
  ditto      | `"`               | none
  opened     | `"Final runs`     | none
  doubled    | `"Disks of 3.5""` | none
  trailed    | `"a""b" c`        | none
  inches     | `Disks of 3.5"`   | `Disks of 3.5"`
  titled     | `"Final" runs`    | `"Final" runs`
  quoted     | `"Tides"`         | "Tides"
}

const open_quote = "This line ends inside a quoted cell. A cell can't have a line break."
const text_after_quote = "This line can't be read: there's text after a cell's closing quote."

// The nth folder is /n, has n MB and belongs to usern. `position` is the description's column.
fn cells_of_folder(n: Int, description: Str, position: Int) -> List<Text> {
  var cells: List<Text> = ["/{n}", "{n} MB", "user{n}@example.com"]
  cells.insert(position, description)
  cells
}

fn headings(position: Int) -> List<Text> {
  var cells: List<Text> = ["path", "size", "email"]
  cells.insert(position, "description")
  cells
}

fn is_folder(line: Line, n: Int) -> Bool {
  line.content is :new_folder(new)
    and ("{new.path}", new.details.size.megabytes, "{new.last_user.email}")
      == ("/{n}", n, "user{n}@example.com")
}

test "each line is read as its own folder or skipped for its own fault, whatever is around it" (
  heading: Remark,
  rows: List<(Remark, Bool)>,
) {
  (position, separator) = (each(0..4), each(",", "\t", ";"))
  (start, ending) = each(("", "\n"), ("\u{feff}", "\r\n"), ("", "\r"))
  var text = start + headings(position).join(separator) + separator + heading.typed
  for n, (remark, has_full_path) in rows {
    typed = cells_of_folder(n, remark.typed, position).join(separator)
    text.add(ending + (if has_full_path { typed } else { typed.replace("/", "") }))
  }

  if heading.meant is none {
    expect lines_in(text) fails e and e.message.starts_with("Line 1 can't be read")
    return
  }

  lines = lines_in(text)
  expect lines.map(line => line.number) == List.filled_by(rows.size, n => n + 2)
  for n, (remark, has_full_path) in rows {
    content = lines[n].content
    match remark.meant {
      none if remark is :trailed => expect content == :refused(text_after_quote)
      none => expect content == :refused(open_quote)
      some(meant) if has_full_path => {
        expect is_folder(lines[n], n)
        expect content is :new_folder(new) and new.details.description == meant
      }
      some(_) => expect content is :refused(reason) and reason.starts_with("The path has to")
    }
  }
}

test "a sheet that a spreadsheet saved is read whole, if no cell has a line break" (
  descriptions: List<(Remark, Remark)>,
) {
  position = each(0..4)
  inner = each(",", "\t", ";", "|")
  written = descriptions.map(((first, second)) => {
    [first.typed, "a", "b {second.typed}", "c", "d"].join(inner)
  })

  var out = csv.Writer.for_programs(each(',', '\t', ';', '|'))
  out.write_row(headings(position))
  for n, description in written { out.write_row(cells_of_folder(n, description, position)) }

  lines = lines_in(out.take_text())
  expect lines.size == written.size
  for n, line in lines {
    expect is_folder(line, n)
    expect line.content is :new_folder(new) and new.details.description == written[n].trim()
  }
}

test "any text is read or refused without a panic" (text: Text) {
  _ = lines_in("path,size,email\n{text}") catch _ { return }
}

type Mark = quote | comma | return_key | line_feed | slash | byte_order

// Random text seldom has a quoted cell.
test "any run of quotes and line breaks is read or refused without a panic" (marks: List<Mark>) {
  body = marks.map(mark => ["\"", ",", "\r", "\n", "/", "\u{feff}"][Int(mark)]).join("")
  _ = lines_in("path,size,email\n{each(body, "\"{body.replace("\"", "")}\"")}") catch _ { return }
}
