// Choosing folders on the screens, and the dialog that previews a batch.
import test_tabs { css }
import server/scenarios { becomes_true, wait }
import ./account { joined, signed_in }
import ./folders
import ./helpers/requests { listed, megabytes_by_status, status_of, step_counts }
import ./helpers/screens {
  begin_batch, choice_summary, column_texts, name_and_preview, preview_texts,
}
import ./helpers/surveys { left_by_bo, released_by_ann }
import ./main { play }
import ./people { set_account_disabled }

with scenarios, test_tabs

test "someone takes back what they can of all that they chose" {
  play(() => {
    (desk, ann) = (signed_in("admin"), joined("ann"))
    ids = released_by_ann(desk, ann)
    tab = ann.open_tab("/trails")
    tab.click("Choose all 3")
    expect choice_summary(tab) == "3 folders chosen, 3 TB"
    begin_batch(tab, "Take back my answer")
    expect preview_texts(tab) == [
      "Will wait on you: 1 folder, 1 TB",
      "/p/a 1 TB",
      "Left out: 2 folders, 2 TB",
      "/p/b You've taken back your answer too often, so this one stands. 1 TB",
      "/p/c This folder has been deleted. 1 TB",
    ]

    tab.click("Yes, take back 1 folder")
    expect ids.map(id => status_of(desk, id)) == [:waiting, :released, :released]
    expect choice_summary(tab) == "" and tab.is_visible("Took back your answer about 1 folder.")
  })
}

test "staff redirect a leaver's folders, and keep their note if they name someone else" {
  play(() => {
    desk = signed_in("admin")
    ids = left_by_bo(desk)
    tab = desk.open_tab("/folders")
    tab.click("Choose all 5")
    begin_batch(tab, "Ask someone new")
    name_and_preview(tab, "di")
    tab.type("Note", "Bo has left")
    tab.click("Name someone else")
    name_and_preview(tab, "admin+x")
    expect tab.is_visible("Every folder is left out, so there's nothing to confirm.")
    expect tab.count(css("dialog .primary")) == 0

    tab.click("Name someone else")
    name_and_preview(tab, "cy")
    expect preview_texts(tab) == [
      "Will be taken from a keeper, and wait on cy: 1 folder, 2 TB",
      "/p/b 2 TB",
      "Will wait on cy: 2 folders, 17 TB",
      "/p/e 16 TB",
      "/p/a 1 TB",
      "Left out: 2 folders, 12 TB",
      "/p/d cy is already being asked. 8 TB",
      "/p/c ann is keeping this folder, and only they can change that. 4 TB",
    ]

    tab.click("Yes, ask about 3 folders")
    expect megabytes_by_status(desk) == [4_000_000, 0, 27_000_000, 0]
    expect desk.send(Server.folders.one(ids[1])).steps.last()?.note == "Bo has left"
  })
}

test "a new preview keeps the named person and the note, and marks what's no longer allowed" {
  play(() => {
    desk = signed_in("admin")
    ids = left_by_bo(desk)
    tab = desk.open_tab("/folders")
    tab.click("Choose /p/a")
    tab.click("Choose /p/b")
    begin_batch(tab, "Ask someone new")
    name_and_preview(tab, "cy")
    tab.type("Note", "Bo has left")
    set_account_disabled(desk, "bo", false)
    tab.click("Yes, ask about 2 folders")
    expect preview_texts(tab) == [
      "Will wait on cy: 1 folder, 1 TB",
      "/p/a 1 TB",
      "Left out: 1 folder, 2 TB",
      "/p/b Changed bo is keeping this folder, and only they can change that. 2 TB",
    ]

    expect tab.value("Note") == "Bo has left" and step_counts(desk, ids[..2]) == [1, 2]
  })
}

test "the choice covers every page, survives paging and searching, and gains nothing" {
  play(() => {
    desk = signed_in("admin")
    for number in 1..=27 { _ = listed(desk, "/run-{number}", "ann", "{number} GB") }
    stars = listed(desk, "/stars", "bo", "100 GB")
    tab = desk.open_tab("/folders?search=run")
    tab.click("Choose all 27")
    _ = listed(desk, "/run-new", "ann", "500 GB")
    expect becomes_true(15s, () => tab.is_visible("Choose /run-new"))
    expect choice_summary(tab) == "27 folders chosen, 378 GB"
      and not tab.is_checked("Choose /run-new")

    wait(1s)
    tab.click("Next page")
    tab.click("Choose /run-2")
    tab.type(css("[type=search]"), "stars")
    expect becomes_true(5s, () => column_texts(tab, 1) == ["/stars"])
    tab.click("Choose /stars")
    tab.click(css("a.row-link"))
    expect tab.address() == "/folders/{stars}"
    tab.back()
    expect choice_summary(tab) == "27 folders chosen, 476 GB" and tab.is_checked("Choose /stars")
    tab.click("Clear the choice")
    expect choice_summary(tab) == "" and not tab.is_checked("Choose /stars")
  })
}
