// Answering many questions at once.
import calls { Seen }
import test_tabs { css }
import server/scenarios { TestClient, becomes_true, checkpoint, kill, start, wait }
import ./account { joined, signed_in }
import ./folders
import ./helpers/mail { last_mail_to, mails_to }
import ./helpers/requests {
  correct, listed, megabytes_by_status, redirect, reply, seen_by, status_of, take_back,
}
import ./helpers/screens { begin_batch, choice_summary, name_and_preview, preview_texts }
import ./helpers/values { details, person }
import ./importing
import ./listing
import ./main { play }

with scenarios, test_tabs

// Lists /run-1 and so on for Ann. The nth has n GB, and the even ones are described as tides.
fn import_runs(desk: TestClient, count: Int) {
  var sheet = "path,size,email,description,last_used"
  for n in 1..=count {
    sheet.add(
      "\n/run-{n},{n} GB,ann@example.com,{if n % 2 == 0 { "Tides" } else { "" }},2021-06-30"
    )
  }

  desk.send(Server.importing.run(sheet, Seen.of(List.filled_by(count, i => i + 2))))
}

test "a choice of all that match doesn't gain a later folder, and is saved once" {
  play(() => {
    (desk, ann) = (signed_in("admin"), joined("ann"))
    ids: List<Text> = [
      listed(desk, "/ocean/a", size: "1 TB"),
      listed(desk, "/ocean/b", size: "2 TB"),
    ]
    _ = listed(desk, "/ice/c", size: "4 TB")
    tab = ann.open_tab("/questions")
    tab.type("Search", "ocean")
    tab.click("Choose all 2")
    _ = listed(desk, "/ocean/new", size: "8 TB")
    expect becomes_true(15s, () => tab.is_visible("Choose all 3"))
    wait(1s)

    begin_batch(tab, "It can go")
    expect preview_texts(tab)
      == ["Will be released: 2 folders, 3 TB", "/ocean/b 2 TB", "/ocean/a 1 TB"]
    expect tab.screen().contains("may then delete all 3 TB of it, for good.")
    tab.type("Note", "Published")
    tab.set_network(each(:ok, :lost_reply(1), :repeat(5s)))
    tab.double_click("Yes, release 2 folders")
    wait(45s)
    expect tab.count(css("dialog")) == 0 and choice_summary(tab) == ""

    kill()
    start([])
    expect megabytes_by_status(desk) == [0, 3_000_000, 12_000_000, 0]
    for id in ids {
      expect ann.send(Server.folders.one(id)).steps.map(it => it.note) == ["", "Published"]
    }
  })
}

test "a referral's preview warns of what it would orphan, and only the rest is mailed" {
  play(() => {
    (desk, ann) = (signed_in("admin"), joined("ann"))
    _ = listed(desk, "/p/a", "ann", "1 TB")
    reply(joined("bo"), listed(desk, "/p/b", "bo", "2 TB"), :refer(person("ann")))
    wait(1h)

    (tab, since) = (ann.open_tab("/questions"), checkpoint())
    tab.click("Choose /p/a")
    tab.click("Choose /p/b")
    begin_batch(tab, "Ask someone else")
    name_and_preview(tab, "bo")
    expect preview_texts(tab) == [
      "Will be orphaned: 1 folder, 2 TB",
      "/p/b 2 TB",
      "Will be passed on to bo: 1 folder, 1 TB",
      "/p/a 1 TB",
    ]

    expect tab.has_text(css("dialog .warning"), "will be marked as orphaned")
    tab.click("Yes, refer 2 folders")
    expect megabytes_by_status(desk) == [0, 0, 1_000_000, 2_000_000]
    wait(1m)
    letter = last_mail_to("bo", since)
    expect mails_to("bo", since) == 1 and letter.contains("/p/a") and not letter.contains("/p/b")
  })
}

test "each change since the preview saves nothing, and is marked in a new one" {
  play(() => {
    (desk, ann) = (signed_in("admin"), joined("ann"))
    (a, b) = (listed(desk, "/p/a", size: "1 GB"), listed(desk, "/p/b", size: "1 GB"))
    tab = ann.open_tab("/questions")
    tab.click("Choose all 2")
    begin_batch(tab, "It can go")
    tab.type("Note", "Published")
    correct(desk, b, details("9 TB"))
    wait(5s)

    // Neither the second press nor Enter confirms the new preview unread.
    tab.click("Yes, release 2 folders")
    tab.fire_event(css("dialog form"), "submit")
    wait(2s)
    expect megabytes_by_status(desk)[1] == 0
      and tab.has_text(css("dialog [role=alert]"), "Nothing was saved")
    expect preview_texts(tab)
      == ["Will be released: 2 folders, 9 TB", "/p/b Changed 9 TB", "/p/a 1 GB"]

    redirect(desk, b, "cy")
    wait(5s)
    tab.click("Yes, release 2 folders")
    wait(2s)
    expect megabytes_by_status(desk)[1] == 0
    expect preview_texts(tab) == [
      "Will be released: 1 folder, 1 GB",
      "/p/a 1 GB",
      "Left out: 1 folder, 9 TB",
      "/p/b Changed Only cy can answer now. 9 TB",
    ]

    tab.click("Yes, release 1 folder")
    expect (status_of(desk, a), status_of(desk, b)) == (:released, :waiting)
    expect ann.send(Server.folders.one(a)).steps.last()?.note == "Published"
  })
}

test "a folder that's taken off the list under a preview is marked, and left out" {
  play(() => {
    desk = signed_in("admin")
    id = listed(desk, "/p/a")
    tab = joined("ann").open_tab("/questions")
    tab.click("Choose /p/a")
    begin_batch(tab, "Keep it")
    desk.send(Server.listing.remove(seen_by(desk, id)))
    wait(5s)
    tab.click("Yes, keep 1 folder")
    expect preview_texts(tab) == [
      "Left out: 1 folder, 1 TB",
      "/p/a Changed That folder isn't on the list, or you haven't been asked about it. 1 TB",
    ]
  })
}

test "a new preview marks a folder that was left out and is now allowed" {
  play(() => {
    (desk, ann) = (signed_in("admin"), joined("ann"))
    (a, b) = (listed(desk, "/p/a"), listed(desk, "/p/b"))
    reply(ann, a, :keep)
    tab = ann.open_tab("/trails")
    tab.click("Choose all 2")
    begin_batch(tab, "Take back my answer")
    take_back(ann, a)
    reply(ann, b, :keep)
    wait(5s)
    tab.click("Yes, take back 1 folder")
    expect status_of(desk, b) == :claimed
    expect preview_texts(tab)[..2] == ["Will wait on you: 1 folder, 1 TB", "/p/b Changed 1 TB"]
  })
}

test "a question that leaves the list leaves the choice, and doesn't come back to it" {
  play(() => {
    (desk, ann) = (signed_in("admin"), joined("ann"))
    (a, _) = (listed(desk, "/p/a", size: "1 GB"), listed(desk, "/p/b", size: "2 GB"))
    tab = ann.open_tab("/questions")
    tab.click("Choose all 2")
    reply(ann, a, :keep)
    expect becomes_true(15s, () => choice_summary(tab) == "1 folder chosen, 2 GB")
    take_back(ann, a)
    expect becomes_true(15s, () => tab.is_visible("Choose /p/a"))
    expect choice_summary(tab) == "1 folder chosen, 2 GB"
  })
}

test "ten questions are cards, and eleven are a list that says as much" {
  play(() => {
    desk = signed_in("admin")
    import_runs(desk, 10)
    tab = joined("ann").open_tab("/questions")
    expect tab.count(css("article")) == 10 and tab.count(css("table")) == 0

    reply(joined("bo"), listed(desk, "/stars", "bo"), :refer(person("ann")), "Her thesis data")
    expect becomes_true(15s, () => tab.count(css("article")) == 0)
    expect tab.texts(css("tbody tr:nth-child(-n + 2) > *")) == [
      "/stars",
      "1 TB",
      "",
      "bo said to ask ann · now Her thesis data",
      "/run-10 Tides",
      "10 GB",
      "Jun 30, 2021",
      "The help desk (Admin) asked ann · now",
    ]

    // Only its path opens a question, though all of a row does on Your trails.
    expect tab.count(css("a.row-link")) == 0
    tab.visit("/trails")
    expect tab.count(css("a.row-link")) == 11
  })
}

test "the search reads just paths and descriptions, and all that match are chosen on every page" {
  play(() => {
    (desk, count) = (signed_in("admin"), each(4, 60))
    import_runs(desk, count)
    tab = joined("ann").open_tab("/questions")
    for absent in ["admin", "2021", "GB"] {
      tab.type("Search", absent)
      expect tab.is_disabled("Choose all 0") and tab.count(css(".tick")) == 0
    }

    tab.type("Search", "tides")
    tab.click("Choose all {count / 2}")
    tab.type("Search", "run-3")
    tab.click("Choose /run-3")
    expect choice_summary(tab)
      == if count == 4 { "3 folders chosen, 9 GB" } else { "31 folders chosen, 933 GB" }
  })
}

test "a batch can be made by keyboard alone" {
  play(() => {
    desk = signed_in("admin")
    import_runs(desk, 12)
    tab = joined("ann").open_tab("/questions")
    tab.press_in("Choose /run-5", "space")
    for key in ["enter", "tab", "enter"] { tab.press(key) }
    expect preview_texts(tab) == ["Will be yours to keep: 1 folder, 5 GB", "/run-5 5 GB"]
    for key in ["tab", "tab", "tab", "enter"] { tab.press(key) }
    expect megabytes_by_status(desk)[0] == 5_000 and tab.is_focused(css("#chosen"))
  })
}

test "5,001 folders are refused with the limit, and 5,000 are saved" {
  set_time_limit(3m)
  play(() => {
    desk = signed_in("admin")
    import_runs(desk, 5_000)
    _ = listed(desk, "/largest", size: "9 TB")
    tab = joined("ann").open_tab("/questions")
    tab.click("Choose all 5,001")
    begin_batch(tab, "Keep it")
    expect tab.screen().contains("A batch can have up to 5,000 folders, and you've chosen 5,001.")
    tab.click("Choose /largest")
    begin_batch(tab, "Keep it")
    expect preview_texts(tab)[0] == "Will be yours to keep: 5,000 folders, 12.5 PB"
    tab.scroll_by(css("dialog ul"), 0.0, 1_000_000.0)
    expect preview_texts(tab).last() == "/run-1 1 GB"
    tab.click("Yes, keep 5,000 folders")
    expect megabytes_by_status(desk) == [12_502_500_000, 0, 9_000_000, 0]
  })
}

test "on a phone nothing is cut off, and the bar hides neither the menu nor what has the focus" {
  play(() => {
    import_runs(signed_in("admin"), each(5, 12))
    tab = joined("ann").open_tab("/questions")
    tab.resize(360, 640)
    tab.press_in("Choose /run-5", "space")
    expect not tab.overflows_horizontally(css("html"))
    for _ in 0..8 {
      tab.press("tab")
      (focused, bar) = (tab.bounding_box(css(":focus")), tab.bounding_box(css("#chosen")))
      expect focused.y + focused.height <= bar.y
      expect bar.y + bar.height <= tab.bounding_box(css("header nav")).y
    }
  })
}
