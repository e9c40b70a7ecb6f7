// The warning about an import's columns that aren't read.
import test_tabs { BrowserTab, css }
import server/scenarios
import ./account { joined, signed_in }
import ./helpers/requests { correct, listed, reply }
import ./helpers/screens { column_texts, open_import_preview }
import ./helpers/values { details }
import ./main { play }
import ./sheet

with scenarios, test_tabs

fn warnings(tab: BrowserTab) -> List<Text> { tab.texts(css("#unread li")) }

test "a scan's misspelled and repeated headings are named, though there's nothing to confirm" {
  play(() => {
    desk = signed_in("admin")
    id = listed(desk, "/p/a")
    correct(desk, id, details("1 TB", last_used: "2020-01-01"))
    reply(joined("ann"), id, :release)

    text = "path,size,last-used,size,\n/p/a,1 TB,2026-12-01,9 TB,"
    tab = open_import_preview(desk, text, is_updating: true)
    expect column_texts(tab, 4) == ["Unchanged"] and tab.is_visible("There's nothing to confirm.")
    expect warnings(tab) == [
      "“last-used” (column 3) isn't read, since that heading isn't known.",
      "“size” (column 4) isn't read, since an earlier column has that heading.",
    ]

    tab.type("Spreadsheet", "path,size,Last used\n/p/a,1 TB,2026-12-01")
    tab.click("Check it")
    expect tab.count(css("#unread")) == 0
    expect tab.screen().contains("1 folder will no longer be released.")
  })
}

test "a column that isn't read doesn't stop a folder from being listed" {
  play(() => {
    text = "path,size,email,Owner\n/p/a,1 TB,ann@example.com,Ann"
    tab = open_import_preview(signed_in("admin"), text, is_updating: false)
    expect warnings(tab) == ["“Owner” (column 4) isn't read, since that heading isn't known."]
    tab.click("List 1 folder and ask 1 person")
    expect column_texts(tab, 1) == ["/p/a"] and tab.is_visible("1 folder, 1 TB in all")
  })
}

test "headings below an empty line are named as they were typed, and the first path is read" {
  play(() => {
    text = "\npath;size;Owner;email;owner;PATH\n/p/a;1 TB;x;ann@example.com;y;/p/b"
    tab = open_import_preview(signed_in("admin"), text, is_updating: false)
    expect tab.texts(css("tbody tr > *")) == ["3", "/p/a", "1 TB", "Ask ann@example.com"]
    expect warnings(tab) == [
      "“Owner” (column 3) isn't read, since that heading isn't known.",
      "“owner” (column 5) isn't read, since that heading isn't known.",
      "“PATH” (column 6) isn't read, since an earlier column has that heading.",
    ]
  })
}

table Drawn    | heading: Str  | cell: Str {
  path         | "path"        | "/p/a"
  size         | "size"        | "1 TB"
  address      | "email"       | "ann@example.com"
  loud_size    | "SIZE"        | "2 TB"
  padded_email | " Email "     | "bo@example.com"
  own_name     | "Name"        | "Ann"
  last_used    | "last_used"   | "2020-01-01"
  spaced_date  | "Last used"   | "2021-01-01"
  dashed_date  | "last-used"   | "2022-01-01"
  description  | "description" | "Tides"
  plural       | "Sizes"       | "3 TB"
  foreign      | "Größe"       | "4 TB"
  empty        | ""            | "x"
  spaces       | "  "          | "x"
}

// Whether a column is read is found by changing its cell, and not from any list of headings.
test "a column is named just when it has a heading, and nothing in it would make a difference" (
  before: List<Drawn>,
  after: List<Drawn>,
  is_updating: Bool,
  is_pasted: Bool,
) {
  drawn =
    before[..min(before.size, 6)] + [Drawn.path, :size, :address] + after[..min(after.size, 6)]
  separator = if is_pasted { "\t" } else { "," }
  headings = drawn.map(it => it.heading).join(separator)
  text = "{headings}\n{drawn.map(it => it.cell).join(separator)}"

  read = sheet.read(text, is_updating, _ => none)
  var ignored = List<(Int, Text)>()
  for at, changed in drawn {
    cells = List.filled_by(drawn.size, i => if i == at { "other" } else { drawn[i].cell })
    other = "{headings}\n{cells.join(separator)}"
    if sheet.read(other, is_updating, _ => none).lines == read.lines
        and not changed.heading.is_blank() {
      ignored.push((at + 1, changed.heading.trim()))
    }
  }

  expect read.unread.map(it => (it.number, it.heading)) == ignored
}
