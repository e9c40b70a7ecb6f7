// What a correction does to the answer that someone has given.
import calls { Edit }
import tasks
import test_tabs { css }
import server/scenarios { checkpoint, kill, start, wait }
import ./account { joined, signed_in }
import ./answers
import ./desk
import ./folders
import ./helpers/mail { last_mail_to, mails_to }
import ./helpers/requests {
  correct, listed, record_as_deleted, reply, seen_by, status_of, take_back,
}
import ./helpers/values { details, person }
import ./listing
import ./main { play }
import ./overview
import ./people { invited }

with scenarios

test "a folder that was let go as 1 GB and corrected to 9 TB has to be let go again"
    with test_tabs {
  play(() => {
    (desk, ann) = (signed_in("admin"), joined("ann"))
    id = listed(desk, "/p/small", "ann", "1 GB")
    reply(ann, id, :release)
    wait(1h)

    since = checkpoint()
    correct(desk, id, details("9 TB"))
    expect ann.send(Server.folders.one(id)).standing == :waiting(person("ann"))
    survey = desk.send(Server.overview.get())
    expect (survey.totals.waiting.megabytes, survey.totals.released.megabytes) == (9_000_000, 0)
    expect survey.to_delete.count == 0
    expect record_as_deleted(desk, id) fails e and e.message.contains("Only a released folder")
    wait(1m)
    expect mails_to("ann", since) == 1 and last_mail_to("ann", since).contains("/p/small (9 TB)")

    kill()
    start([])
    tab = ann.open_tab("/folders/{id}")
    expect tab.texts(css(".timeline p"))[2..]
      == ["The help desk (Admin) corrected the size from 1 GB to 9 TB, so ann was asked again"]
    expect tab.texts(css(".timeline small"))[2] == "Mar 1, 2027, 10:00 AM"

    reply(ann, id, :release)
    for _ in 0..5 {
      take_back(ann, id)
      reply(ann, id, :release)
    }

    expect desk.send(Server.overview.get()).totals.released.megabytes == 9_000_000
  })
}

test "saving the same details does nothing, but changing any one of them asks again" {
  play(() => {
    (desk, ann) = (signed_in("admin"), joined("ann"))
    id = listed(desk, "/p/same", "ann", "1 GB")
    reply(ann, id, :release)
    released = desk.send(Server.folders.one(id))
    correct(desk, id, details("1000 MB"))
    expect desk.send(Server.folders.one(id)) == released

    correct(
      desk,
      id,
      each(details("999 MB"), details("1 GB", "Theses"), details("1 GB", last_used: "2027-01-01")),
    )
    expect desk.send(Server.folders.one(id)).standing == :waiting(person("ann"))
  })
}

test "a folder that's claimed, waiting or orphaned is corrected with no new step" {
  play(() => {
    (desk, ann) = (signed_in("admin"), joined("ann"))
    id = listed(desk, "/p/other", "ann", "1 GB")
    reply(ann, id, each(:keep, :refer(person("bo")), :refer(person("ann"))))
    before = desk.send(Server.folders.one(id))
    correct(desk, id, details("9 TB"))
    after = desk.send(Server.folders.one(id))
    expect (after.standing, after.steps) == (before.standing, before.steps)
    expect after.version.details == details("9 TB")
  })
}

test "the form warns that a release will be undone, and the question says just what changed"
    with test_tabs {
  play(() => {
    (desk, ann, bo) = (signed_in("admin"), joined("ann"), joined("bo"))
    id = listed(desk, "/p/ocean", "ann", "1 TB")
    tab = desk.open_tab("/folders/{id}")
    tab.click("Correct details")
    expect tab.count(css(".alert")) == 0

    reply(ann, id, :refer(person("bo")))
    reply(bo, id, :release)
    wait(15s)
    expect tab.texts(css(".alert")) == [
      "bo let this folder go with these details. If you change any of them, it will no longer be released, and bo will be asked again.",
    ]

    tab.type("Size", "1.000001 TB")
    tab.type("Last used (optional)", "2021-06-30")
    tab.type("What's in it (optional)", "Tides")
    tab.click("Save")
    expect tab.texts(css(".stats dd"))[..2] == ["Waiting", "on bo"]
    expect bo.open_tab("/questions")
      .texts(css(".why p"))[0]
      .starts_with(
        "The help desk (Admin) corrected the size from 1 TB to 1.000001 TB and the description from none to “Tides” and the last-used date from none to Jun 30, 2021, so bo was asked again"
      )
  })
}

test "saving the form untouched leaves a release alone, however its details were written"
    with test_tabs {
  play(() => {
    desk = signed_in("admin")
    id = listed(desk, "/p/same")
    correct(desk, id, details("1.5T", " Tides\nand waves ", "2021-06-30"))

    reply(joined("ann"), id, :release)
    released = desk.send(Server.folders.one(id))

    tab = desk.open_tab("/folders/{id}")
    tab.click("Correct details")
    tab.click("Save")
    expect not tab.is_visible("Save") and desk.send(Server.folders.one(id)) == released
  })
}

test "staff who correct a folder that they let go are asked again themselves" {
  play(() => {
    desk = signed_in("admin")
    id = listed(invited("clerk", :staff).0, "/p/own", "admin", "1 GB")
    reply(desk, id, :release)
    correct(desk, id, details("9 TB"))
    expect desk.send(Server.folders.my_questions()).map(it => it.version.id) == [id]
  })
}

test "if a release and a correction race, the corrected folder is left waiting" {
  play(() => {
    (desk, ann) = (signed_in("admin"), joined("ann"))
    id = listed(desk, "/p/small", "ann", "1 GB")
    (seen, larger) = (seen_by(ann, id), Edit.of(details("1 GB"), details("9 TB")))
    _ = simulate(only: [], () => tasks.map_index(2, i => if i == 0 {
      ann.post_call(Server.answers.give(seen, :release, "")).status()
    } else {
      desk.post_call(Server.listing.correct(id, larger)).status()
    }))

    after = desk.send(Server.folders.one(id))
    expect after.standing == :waiting(person("ann")) and after.version.details == details("9 TB")
  })
}

test "if a deletion and a correction race, just one of them stands" {
  play(() => {
    (desk, clerk) = (signed_in("admin"), invited("clerk", :staff).0)
    id = listed(desk, "/p/small", "ann", "1 GB")
    reply(joined("ann"), id, :release)
    (seen, larger) = (seen_by(desk, id), Edit.of(details("1 GB"), details("9 TB")))
    statuses = simulate(only: [], () => tasks.map_index(2, i => if i == 0 {
      desk.post_call(Server.listing.correct(id, larger)).status()
    } else {
      clerk.post_call(Server.desk.record_deletion(seen, "")).status()
    }))

    expect statuses.sorted() == [200, 403]
    expect (status_of(desk, id) == :waiting) == (statuses[0] == 200)
  })
}
