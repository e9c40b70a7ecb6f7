// The Import screen, with "Update folders that are already listed".
import test_tabs { BrowserTab, css }
import server/scenarios { wait }
import ./account { joined, signed_in }
import ./helpers/requests { correct, listed, megabytes_by_status, reply }
import ./helpers/screens { column_texts, open_import_preview }
import ./helpers/surveys { four_folders, new_scan, update_and_listing }
import ./helpers/values { details }
import ./main { play }
import ./people { invited }

with scenarios

const box = "Update folders that are already listed"

// The counts, the totals and the button.
fn summary(tab: BrowserTab) -> List<Text> { tab.texts(css("section > header :is(h2, p, button)")) }

test "a scan's preview has the old and new values, and the overview follows" with test_tabs {
  play(() => {
    desk = signed_in("admin")
    _ = four_folders(desk)
    tab = open_import_preview(desk, new_scan, is_updating: true)
    expect summary(tab) == [
      "0 to list, 2 to update, 1 unchanged, 0 skipped",
      "Updated folders: from 3 TB to 2 TB in all.",
      "Update 2 folders",
    ]
    expect column_texts(tab, 2) == ["/p/a", "/p/b", "/p/c"]
    expect column_texts(tab, 4)
      == ["Update the size from 1 TB to 1.5 TB", "Update the size from 2 TB to 500 GB", "Unchanged"]

    tab.click("Update 2 folders")
    expect tab.is_visible("Updated 2 folders.") and tab.is_visible("4 folders, 14 TB in all")
    expect megabytes_by_status(desk) == [500_000, 0, 9_500_000, 4_000_000]
    expect summary(open_import_preview(desk, new_scan, is_updating: true))
      == ["0 to list, 0 to update, 3 unchanged, 0 skipped", "There's nothing to confirm."]
  })
}

test "the box starts unticked, and ticking or unticking it calls for a new preview" with test_tabs {
  play(() => {
    desk = signed_in("admin")
    _ = listed(desk, "/p/a")
    tab = desk.open_tab("/import")
    expect not tab.is_checked(box)
    tab.paste("Spreadsheet", "path,size,email\n/p/a,2 TB,ann@example.com")
    tab.click("Check it")
    expect summary(tab) == ["0 folders to list, 0 MB in all", "1 line will be skipped."]

    tab.click(box)
    expect summary(tab) == []
    tab.click("Check it")
    expect tab.is_visible("Update 1 folder")
    for _ in 0..2 {
      tab.click(box)
      expect summary(tab) == []
    }

    // The box can be changed while a chosen file is being checked.
    tab.set_network(:late_request(5s), only: "importing/preview")
    tab.add_file("scan.csv", "text/csv", "path,size\n/p/a,3 TB")
    tab.type(css("input[type=file]"), "scan.csv")
    tab.click(box)
    wait(10s)
    expect not tab.is_checked(box) and summary(tab) == []

    tab.set_network(:ok)
    tab.click(box)
    tab.reload()
    expect not tab.is_checked(box)
  })
}

test "skipped lines come first, and then a warning of each release that's undone" with test_tabs {
  play(() => {
    (desk, ann) = (signed_in("admin"), joined("ann"))
    ids = ["/same", "/dated", "/free"].map(path => listed(desk, path))
    reply(ann, ids[2], :release)
    sheet = """
      path,size,email,last_used
      /same,1000 GB
      /new,8 TB,bo@example.com
      /dated,1 TB,,2026-12-01
      /free,1.000001 TB,,2021-06-30
      /none,1 TB
      """
    tab = open_import_preview(desk, sheet, is_updating: true)
    expect summary(tab) == [
      "1 to list, 2 to update, 1 unchanged, 1 skipped",
      "New folders: 8 TB in all.",
      "Updated folders: from 2 TB to 2 TB in all.",
      "List 1 folder, update 2 and ask 2 people",
    ]
    expect tab.texts(css(".alert")) == [
      "1 folder will no longer be released. Whoever let one go with its old details will be asked again.",
    ]
    expect column_texts(tab, 1) == ["6", "5", "4", "3", "2"]
    expect column_texts(tab, 4) == [
      "This folder isn't listed yet, so it needs an email address.",
      "Update the size from 1 TB to 1.000001 TB and the last-used date from none to Jun 30, 2021, and ask ann@example.com again",
      "Update the last-used date from none to Dec 1, 2026",
      "Ask bo@example.com",
      "Unchanged",
    ]

    tab.click("List 1 folder, update 2 and ask 2 people")
    expect tab.is_visible("Listed 1 folder and updated 2.")
    expect megabytes_by_status(desk) == [0, 0, 11_000_001, 0]
  })
}

test "a sheet that lists and updates says which earlier line each repeat is on" with test_tabs {
  play(() => {
    desk = signed_in("admin")
    _ = listed(desk, "/p/a")
    sheet = """
      path,size,email
      /p/a/x,1 TB,bo@example.com
      /p/a/y,1 TB,
      /q,2 TB,bo@example.com
      /q,3 TB,bo@example.com
      /p/a,4 TB,
      /p/a,5 TB,
      """
    tab = open_import_preview(desk, sheet, is_updating: true)
    expect summary(tab)[0] == "1 to list, 1 to update, 0 unchanged, 4 skipped"
    expect column_texts(tab, 1) == ["2", "3", "5", "7", "6", "4"]
    expect column_texts(tab, 4) == [
      "/p/a/x is inside /p/a, which is already listed.",
      "This folder isn't listed yet, so it needs an email address.",
      "This folder is also on line 4.",
      "This folder is also on line 6.",
      "Update the size from 1 TB to 4 TB",
      "Ask bo@example.com",
    ]
  })
}

test "a correction after the preview stops the import, until it's checked again" with test_tabs {
  play(() => {
    desk = signed_in("admin")
    id = listed(desk, "/p/a")
    tab = open_import_preview(desk, update_and_listing, is_updating: true)
    correct(invited("di", :staff).0, id, details("5 TB"))
    wait(15s)

    confirm = "List 1 folder, update 1 and ask 1 person"
    tab.click(confirm)
    expect tab.is_visible("The list of folders has changed since this was checked. Check it again.")
    expect megabytes_by_status(desk) == [0, 0, 5_000_000, 0]

    tab.click("Check it")
    expect column_texts(tab, 4) == ["Update the size from 5 TB to 2 TB", "Ask bo@example.com"]
    tab.click(confirm)
    expect megabytes_by_status(desk) == [0, 0, 2_001_000, 0]
  })
}
