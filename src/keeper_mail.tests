import test_tabs { css }
import server/scenarios {
  PeerResponse, TestClient, becomes_true, checkpoint, kill, set_peer, start, wait,
}
import ./account { joined, signed_in }
import ./desk
import ./helpers/mail { last_mail_to, mails_to }
import ./helpers/requests {
  confirm_batch, listed, previewed_batch, redirect, reply, seen_by, step_counts,
}
import ./helpers/screens { begin_batch, preview_texts }
import ./helpers/values { person }
import ./main { play }
import ./people { set_account_disabled }

with scenarios

// Bo has kept /p/0 (1 GB), /p/1 (2 GB) and so on, and /p/spared, with a note. He has had his mail
// about them, and is disabled. Returns the ids of all but /p/spared.
fn left_behind(desk: TestClient, count: Int) -> List<Text> {
  bo = joined("bo")
  ids = List.filled_by(count, n => listed(desk, "/p/{n}", "bo", "{n + 1} GB"))
  bo.send(
    previewed_batch(bo, ids + [listed(desk, "/p/spared", "bo")], :keep).confirmation("Thesis data")
  )
  set_account_disabled(desk, "bo", true)
  wait(1h)
  ids
}

test "an overruled keeper is mailed once, with who did it and who is asked, but no note" {
  play(() => {
    desk = signed_in("admin")
    (id, since) = (left_behind(desk, 1)[0], checkpoint())
    desk.send(Server.desk.ask(seen_by(desk, id), person("cy"), "Buy my pills"))
    set_account_disabled(desk, "bo", each(true, false))
    wait(30 * 24h)

    expect mails_to("bo", since) == 1
    letter = last_mail_to("bo", since)
    expect letter.contains(
      "Admin of the supercomputing help desk asked someone else about 1 folder "
    )
    expect letter.contains("  /p/0 (1 GB)") and letter.contains("cy (cy@example.com) is now being")
    expect not ["/p/spared", "pills", "Thesis", "admin@", " more"].any(it => letter.contains(it))
  })
}

test "a redirect that's refused, or that overrules nobody, mails no keeper" {
  play(() => {
    desk = signed_in("admin")
    (kept, ann) = (left_behind(desk, 1)[0], joined("ann"))
    (silent, released) = (listed(desk, "/silent", "bo"), listed(desk, "/released", "ann"))
    reply(ann, released, :release)
    wait(1h)

    since = checkpoint()
    expect redirect(desk, kept, "admin+x") fails _
    for id in [silent, released] { redirect(desk, id, "cy") }
    wait(1h)
    expect ["ann", "bo"].map(name => mails_to(name, since)) == [0, 0]
  })
}

test "a keeper's mail waits out a long outage of the relay, and a restart" {
  play(() => {
    desk = signed_in("admin")
    id = left_behind(desk, 1)[0]
    set_peer("smtp", :down)
    redirect(desk, id, "cy")
    wait(4 * 24h)
    kill()
    set_peer("smtp", :ok)
    since = checkpoint()
    start([])
    wait(1h)
    expect mails_to("bo", since) == 1
  })
}

const warning = "bo (bo@example.com) couldn't be mailed"

// The mail names only twenty folders, and /p/0 is the smallest.
test "an overruled keeper is mailed, or else staff are warned before they delete" with test_tabs {
  set_time_limit(3m)
  play(() => {
    (desk, cy, count) = (signed_in("admin"), joined("cy"), each(1, 21))
    (ids, since) = (left_behind(desk, count), checkpoint())
    (at_first, later) = each(
      (PeerResponse.ok, PeerResponse.status(552)),
      (PeerResponse.status(552), PeerResponse.ok),
      (PeerResponse.status(451), PeerResponse.ok),
      (PeerResponse.down, PeerResponse.status(550)),
    )
    set_peer("smtp", at_first)
    if count == 1 {
      redirect(desk, ids[0], "cy")
    } else {
      confirm_batch(desk, previewed_batch(desk, ids, :ask(person("cy"))))
    }

    wait(1h)
    confirm_batch(cy, previewed_batch(cy, ids, :release))
    set_peer("smtp", later, optional: true)
    wait(1h)
    kill()
    start([])
    is_unmailed = at_first is :status(552) or later is :status(550)
    expect is_unmailed or mails_to("bo", since) > 0

    tab = desk.open_tab("/folders/{ids[0]}")
    expect tab.screen().contains(warning) == is_unmailed
    tab.click("Record as deleted")
    expect tab.texts(css("dialog"))[0].contains(warning) == is_unmailed
    expect not cy.open_tab("/folders/{ids[0]}").screen().contains("mailed")

    tab.visit("/folders?search=spared")
    tab.click(css("tbody a"))
    expect not tab.screen().contains("mailed")

    tab.visit("/folders?search=/p/0")
    tab.click("Choose all 1")
    begin_batch(tab, "Record as deleted")
    expect tab.texts(css("dialog"))[0].contains(warning) == is_unmailed
    tab.click("Yes, record 1 folder")
    expect step_counts(desk, [ids[0]]) == [5]
  })
}

test "a refusal shows in a preview that's already open, and doesn't put it out of date"
    with test_tabs {
  play(() => {
    (desk, cy) = (signed_in("admin"), joined("cy"))
    ids = left_behind(desk, 2) + [listed(desk, "/p/other", "cy")]
    set_peer("smtp", :down)
    redirect(desk, ids[0], "cy")
    confirm_batch(cy, previewed_batch(cy, ids, :release))
    tab = desk.open_tab("/folders?filter=status:released")
    tab.click("Choose all 2")
    begin_batch(tab, "Record as deleted")
    tab.type("Note", "Gone")
    expect preview_texts(tab)[1..] == ["/p/other 1 TB", "/p/0 1 GB"]

    set_peer("smtp", :status(552))
    expect becomes_true(
      15m,
      () => preview_texts(tab)[1..] == ["/p/0 {warning} 1 GB", "/p/other 1 TB"],
    )
    expect tab.screen().contains("said to keep 1 of these") and tab.value("Note") == "Gone"
    tab.click("Yes, record 2 folders")
    expect step_counts(desk, ids) == [5, 2, 3]
  })
}

test "a folder names each keeper who couldn't be mailed, and only a deletion's preview warns"
    with test_tabs {
  play(() => {
    (desk, bo, cy, di) = (signed_in("admin"), joined("bo"), joined("cy"), joined("di"))
    (a, b) = (listed(desk, "/p/a", "bo", "1 TB"), listed(desk, "/p/b", "bo", "2 TB"))
    for id in [copy a, copy b] { reply(bo, id, :keep) }
    reply(di, listed(desk, "/p/c", "di", "4 TB"), :release)
    wait(1h)

    set_peer("smtp", :status(550))
    set_account_disabled(desk, "bo", true)
    confirm_batch(desk, previewed_batch(desk, [a, b], :ask(person("cy"))))
    reply(cy, a, :keep)
    set_account_disabled(desk, "cy", true)
    redirect(desk, a, "di")
    reply(di, a, :release)
    wait(1h)

    both = "{warning} cy (cy@example.com) couldn't be mailed"
    tab = desk.open_tab("/folders/{a}")
    expect tab.texts(css("main .alert")).map(it => it.cut_text(" on ").0).join(" ") == both

    tab.visit("/folders")
    tab.click("Choose all 3")
    begin_batch(tab, "Record as deleted")
    expect tab.screen().contains("said to keep 1 of these")
    expect preview_texts(tab) == [
      "Will be recorded as deleted: 2 folders, 5 TB",
      "/p/a {both} 1 TB",
      "/p/c 4 TB",
      "Left out: 1 folder, 2 TB",
      "/p/b Only a released folder can be recorded as deleted. 2 TB",
    ]
  })
}

test "a deletion can't be confirmed before its warnings have come" with test_tabs {
  play(() => {
    (desk, cy) = (signed_in("admin"), joined("cy"))
    id = left_behind(desk, 1)[0]
    set_peer("smtp", :status(550))
    redirect(desk, id, "cy")
    reply(cy, id, :release)
    wait(1h)

    tab = desk.open_tab("/folders")
    tab.click("Choose /p/0")
    tab.set_network(:late_request(5s), only: "/_calls/unmailed/keepers")
    begin_batch(tab, "Record as deleted")
    expect becomes_true(15s, () => tab.is_visible("Yes, record 1 folder"))
    expect preview_texts(tab)[1..] == ["/p/0 {warning} 1 GB"]
    tab.set_network(:ok)
    wait(10s)  // A refresh may still be on its way.
  })
}
