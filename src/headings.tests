// The warning about an import's columns that aren't read.
import test_tabs { BrowserTab, css }
import server/scenarios { TestClient }
import ./account { joined, signed_in }
import ./answers { reply }
import ./catalog { column }
import ./listing { listed }
import ./main { play }
import ./updating { correct, details }

with scenarios, test_tabs

fn previewing(staff: TestClient, text: Str, is_updating: Bool) -> BrowserTab {
  tab = staff.open_tab("/import")
  if is_updating { tab.click("Update folders that are already listed") }
  tab.paste("Spreadsheet", text)
  tab.click("Check it")
  tab
}

fn warnings(tab: BrowserTab) -> List<Text> { tab.texts(css("#unread li")) }

test "a scan's misspelled and repeated headings are named, though there's nothing to confirm" {
  play(() => {
    desk = signed_in("admin")
    id = listed(desk, "/p/a")
    correct(desk, id, details("1 TB", last_used: "2020-01-01"))
    reply(joined("ann"), id, :release)

    tab = previewing(desk, "path,size,last-used,size,\n/p/a,1 TB,2026-12-01,9 TB,", true)
    expect column(tab, 4) == ["Unchanged"] and tab.is_visible("There's nothing to confirm.")
    expect warnings(tab) == [
      "“last-used” (column 3) isn't read, since that heading isn't known.",
      "“size” (column 4) isn't read, since an earlier column has that heading.",
    ]

    tab.type("Spreadsheet", "path,size,Last used\n/p/a,1 TB,2026-12-01")
    tab.click("Check it")
    expect tab.count(css("#unread")) == 0
    expect tab.screen().contains("1 folder will no longer be released.")
  })
}

test "a column that isn't read doesn't stop a folder from being listed" {
  play(() => {
    text = "path,size,email,Owner\n/p/a,1 TB,ann@example.com,Ann"
    tab = previewing(signed_in("admin"), text, is_updating: false)
    expect warnings(tab) == ["“Owner” (column 4) isn't read, since that heading isn't known."]
    tab.click("List 1 folder and ask 1 person")
    expect column(tab, 1) == ["/p/a"] and tab.is_visible("1 folder, 1 TB in all")
  })
}
