import csv
import test_tabs { css }
import server/scenarios { becomes_true }
import ./account { joined, signed_in }
import ./helpers/requests { listed, redirect, reply }
import ./helpers/screens { choice_summary, column_texts }
import ./helpers/surveys { left_by_bo, sample_survey }
import ./main { play }
import ./people { set_account_disabled }

with scenarios, test_tabs

test "the table has every folder, largest first, with its status and trail" {
  play(() => {
    tab = sample_survey().desk.open_tab("/folders")
    expect tab.is_visible("7 folders, 127 GB in all")
    expect column_texts(tab, 1)
      == ["/fresh", "/passed", "/silent", "/lost", "/free", "/gone", "/kept"]
    expect column_texts(tab, 2) == ["64 GB", "32 GB", "16 GB", "8 GB", "4 GB", "2 GB", "1 GB"]
    expect column_texts(tab, 3)
      == ["Waiting", "Waiting", "Waiting", "Orphaned", "Released", "Released deleted", "Claimed"]
    expect column_texts(tab, 4)
      == ["ann", "ann then cy", "cy", "ann then bo back to ann", "bo", "ann", "ann then bo"]
    expect column_texts(tab, 5)[2] == "2 days ago"
  })
}

test "a row has twenty of a trail's names, and the search, download and screen have them all" {
  play(() => {
    (desk, count) = (signed_in("admin"), each(20, 21, 23))
    names = List.filled_by(count, i => "lead-{i.zero_pad(2)}")
    id = listed(desk, "/ocean", names[0])
    for lead in names[1..] { redirect(desk, id, lead) }

    tab = desk.open_tab("/folders?search=lead-01")
    shown = if count == 20 { names } else { [names[0], "{count - 20} more"] + names[count - 19..] }
    expect column_texts(tab, 4) == [shown.join(" then ")]
    tab.click("Download")
    expect names.all(lead => tab.downloads()[0].text().contains(lead))
    tab.visit("/folders/{id}")
    expect tab.texts(css(".timeline b")) == names
  })
}

test "a filter, a search and an order narrow the rows and their total" {
  play(() => {
    tab = sample_survey().desk.open_tab("/folders?filter=status:released")
    expect column_texts(tab, 1) == ["/free", "/gone"] and tab.is_visible("2 folders, 6 GB in all")
    tab.click("Hide deleted")
    expect column_texts(tab, 1) == ["/free"] and tab.is_visible("1 folder, 4 GB in all")

    tab.visit("/folders?search=BO@example&sort=path")
    expect column_texts(tab, 1) == ["/free", "/kept", "/lost"]
    tab.visit("/folders?search=cy&sort=moved_at")
    expect column_texts(tab, 1) == ["/silent", "/passed"]
    tab.visit("/folders?search=bo&sort=status")
    expect column_texts(tab, 3) == ["Claimed", "Released", "Orphaned"]
  })
}

test "the total covers every page, and an empty list says so" {
  play(() => {
    desk = signed_in("admin")
    expect desk.open_tab("/folders").is_visible("No folders have been listed yet.")
    for number in 1..=27 { _ = listed(desk, "/run-{number}", "ann", "{number} GB") }
    tab = desk.open_tab("/folders?page=2")
    expect column_texts(tab, 1) == ["/run-2", "/run-1"]
      and tab.is_visible("27 folders, 378 GB in all")
  })
}

test "a member's own table has just the trails that they've been on" {
  play(() => {
    sample = sample_survey()
    expect column_texts(sample.bo.open_tab("/trails"), 1).sorted() == ["/free", "/kept", "/lost"]
    expect sample.bo.send(Server.catalog.search(Query {})) fails e and e.kind is :forbidden
  })
}

test "the download has the folders that the filter finds" {
  play(() => {
    sample = sample_survey()
    tab = sample.desk.open_tab("/folders?filter=status:released,status:orphaned")
    tab.click("Download")
    [file] = tab.downloads() else never
    expect csv.rows(file.text(), ',').map(cells => cells.join(",")) == [
      "path,megabytes,status,deleted,person,trail,last_step",
      "/lost,8000,orphaned,no,,ann@example.com > bo@example.com > ann@example.com,2027-03-03",
      "/free,4000,released,no,bo@example.com,bo@example.com,2027-03-03",
      "/gone,2000,released,yes,,ann@example.com,2027-03-03",
    ]

    others =
      sample.desk.send(Server.catalog.sheet(Query { filter: "status:claimed,status:waiting" }))
    expect csv.rows(others, ',').map(cells => cells[4])
      == ["person", "ann@example.com", "cy@example.com", "cy@example.com", "bo@example.com"]
    expect sample.bo.send(Server.catalog.sheet(Query {})) fails e and e.kind is :forbidden
  })
}

test "the download has a path as it's spelled, and still no cell that could run as a formula" {
  play(() => {
    desk = signed_in("admin")
    _ = listed(desk, `/p/a,-b;=c"d`, "=ann")
    sheet = desk.send(Server.catalog.sheet(Query {}))
    expect sheet.lines()[1].starts_with(`"/p/a,-b;=c""d",`)
    expect csv.rows(sheet, ',')[1][4..6] == ["'=ann@example.com", "'=ann@example.com"]
  })
}

test "a filter finds the claimed folders whose keeper is disabled, for as long as they are" {
  play(() => {
    desk = signed_in("admin")
    _ = left_by_bo(desk)
    tab = desk.open_tab("/folders")
    tab.click("Keeper is disabled")
    expect column_texts(tab, 1) == ["/p/b"] and tab.is_visible("1 folder, 2 TB in all")
    tab.click("Download")
    expect csv.rows(tab.downloads()[0].text(), ',').map(cells => cells[0]) == ["path", "/p/b"]

    set_account_disabled(desk, "ann", true)
    expect becomes_true(5s, () => column_texts(tab, 1) == ["/p/c", "/p/b"])
    tab.visit("/folders?filter=keeper:disabled&search=ann")
    expect column_texts(tab, 1) == ["/p/c"]
    set_account_disabled(desk, "ann", false)
    expect becomes_true(5s, () => tab.is_visible("0 folders, 0 MB in all"))
  })
}

test "the table, the download and the choice agree on disabled keepers, by any order or status" {
  play(() => {
    (desk, bo) = (signed_in("admin"), joined("bo"))
    reply(bo, listed(desk, "/p/a", "bo", "1 TB"), :keep)
    reply(bo, listed(desk, "/p/b", "bo", "2 TB"), :keep)
    reply(bo, listed(desk, "/p/d", "bo", "8 TB"), :release)
    reply(joined("cy"), listed(desk, "/p/c", "cy", "4 TB"), :keep)
    set_account_disabled(desk, "bo", true)

    tab = desk.open_tab("/folders?sort=path")
    tab.click("Keeper is disabled")
    expect column_texts(tab, 1) == ["/p/a", "/p/b"]
    tab.click("Download")
    expect csv.rows(tab.downloads()[0].text(), ',')[1..].map(cells => cells[0]) == ["/p/a", "/p/b"]
    tab.click("Choose all 2")
    expect choice_summary(tab) == "2 folders chosen, 3 TB"

    tab.visit("/folders?sort=path&filter=keeper:disabled,status:released")
    expect tab.is_visible("0 folders, 0 MB in all")
  })
}
