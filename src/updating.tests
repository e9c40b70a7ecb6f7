// An import that updates the folders that are already listed.
import calls { Seen }
import tasks
import server/scenarios { checkpoint, kill, start, wait }
import ./account { joined, signed_in }
import ./answers
import ./folders
import ./helpers/mail { last_mail_to, mails_to }
import ./helpers/requests {
  PreviewedScan, correct, details_of, listed, megabytes_by_status, previewed_scan,
  record_as_deleted, redirect, reply, seen_by, step_counts,
}
import ./helpers/surveys { four_folders, new_scan, update_and_listing }
import ./helpers/values { details, person }
import ./importing { PreviewLine }
import ./main { play }
import ./overview
import ./people { invited }

with scenarios

fn PreviewedScan.said(self) -> List<Text> { @preview.lines.map(describe) }

fn describe(line: PreviewLine) -> Text {
  var said = line.problem else "{line.effect.name} {line.path}"
  if line.change is some(change) {
    said.add(": {spell(change.before)} to {spell(change.after)}")
  }

  if line.email is some(address) { said.add(", asks {address}") }
  said
}

fn spell(figures: Figures) -> Text {
  if figures.last_used is some(day) { "{figures.size} on {day}" } else { "{figures.size}" }
}

test "a scan updates the sizes, with no step and no mail, and then has nothing left to do" {
  play(() => {
    desk = signed_in("admin")
    ids = four_folders(desk)
    wait(1h)

    (since, checked) = (checkpoint(), previewed_scan(desk, new_scan))
    expect checked.said() == [
      "update /p/a: 1 TB on 2021-06-30 to 1.5 TB on 2021-06-30",
      "update /p/b: 2 TB to 500 GB",
      "unchanged /p/c",
    ]
    expect megabytes_by_status(desk) == [2_000_000, 0, 9_000_000, 4_000_000]

    desk.send(checked.confirmation())
    kill()
    start([])
    wait(1h)
    expect megabytes_by_status(desk) == [500_000, 0, 9_500_000, 4_000_000]
    expect details_of(desk, ids[0]) == details("1.5 TB", last_used: "2021-06-30")
    expect step_counts(desk, ids) == [1, 2, 2, 1]
    expect ["ann", "bo", "cy", "admin"].all(name => mails_to(name, since) == 0)
    expect previewed_scan(desk, new_scan).said()
      == ["unchanged /p/a", "unchanged /p/b", "unchanged /p/c"]
  })
}

test "without the box, a sheet needs addresses, and listed folders are skipped" {
  play(() => {
    desk = signed_in("admin")
    _ = four_folders(desk)
    expect desk.send(Server.importing.preview(new_scan)) fails e
      and e.message.contains("no “email”")

    text = new_scan.replace("size", "size,email").replace("B", "B,ann@example.com")
    expect desk.send(Server.importing.preview(text)).lines.map(describe)
      == ["a", "b", "c"].map(name => "/p/{name} is already listed.")
    desk.send(Server.importing.run(text, Seen.of([])))
    expect megabytes_by_status(desk) == [2_000_000, 0, 9_000_000, 4_000_000]
  })
}

test "one sheet lists and updates, and an update ignores its line's address and description" {
  play(() => {
    desk = signed_in("admin")
    id = listed(desk, "/p/a", "ann", "1 TB")
    correct(desk, id, details("1 TB", "Tides"))
    text = """
      path,size,email,last_used,description
      /p/a,1 TB,cy@example.com,2026-12-01,Other
      /p/new,8 TB,bo@example.com,,
      /p/none,1 TB,,,
      /p/a/sub,1 GB,bo@example.com,,
      /p/a,3 TB,ann@example.com,,
      """
    checked = previewed_scan(desk, text)
    expect checked.said() == [
      "update /p/a: 1 TB to 1 TB on 2026-12-01",
      "list /p/new, asks bo@example.com",
      "This folder isn't listed yet, so it needs an email address.",
      "/p/a/sub is inside /p/a, which is already listed.",
      "This folder is also on line 2.",
    ]

    desk.send(checked.confirmation())
    expect megabytes_by_status(desk) == [0, 0, 9_000_000, 0]
    expect details_of(desk, id) == details("1 TB", "Tides", "2026-12-01")
    expect desk.send(Server.folders.one(id)).standing == :waiting(person("ann"))
    expect joined("cy").send(Server.folders.one(id)) fails e and e.kind is :not_found
    expect joined("bo").send(Server.folders.my_questions()).map(it => it.version.path) == ["/p/new"]
  })
}

test "a line with a bad size or date is skipped, and a later line for its folder counts" {
  play(() => {
    (desk, ann) = (signed_in("admin"), joined("ann"))
    ids = ["/p/a", "/p/b"].map(path => listed(desk, path))
    for id in ids { reply(ann, id, :keep) }
    checked = previewed_scan(desk, "path,size,last_used\n/p/a,12,\n/p/b,2 TB,yesterday\n/p/a,0,")
    expect checked.said() == [
      "Write the size with its unit, as in 820 GB or 1.5T. The most is 100 PB.",
      "Write the date as in 2021-06-30.",
      "update /p/a: 1 TB to 0 MB",
    ]

    desk.send(checked.confirmation())
    claimed = desk.send(Server.overview.get()).totals.claimed
    expect (claimed.megabytes, claimed.folders) == (1_000_000, 2)
  })
}

test "an unchanged line counts for its folder, and an update may name whoever imports it" {
  play(() => {
    desk = signed_in("admin")
    for path in ["/p/a", "/p/b"] { _ = listed(desk, path) }
    text = "path,size,email\n/p/a,1000 GB,\n/p//a,2 TB,\n/p/b,2 TB,admin@example.com"
    expect previewed_scan(desk, text).said()
      == ["unchanged /p/a", "This folder is also on line 2.", "update /p/b: 1 TB to 2 TB"]
  })
}

test "an update of a released folder asks whoever let it go again, and a deleted one is skipped" {
  play(() => {
    (desk, ann) = (signed_in("admin"), joined("ann"))
    ids = ["/grown", "/used", "/same", "/gone"].map(path => listed(desk, path, "ann", "1 GB"))
    for id in ids { reply(ann, id, :release) }
    record_as_deleted(desk, ids[3])
    wait(1h)

    text =
      "path,size,last_used\n/grown,9 TB\n/used,1 GB,2027-02-01\n/same,1 GB\n/gone,0\n/gone,1 GB"
    (since, checked) = (checkpoint(), previewed_scan(desk, text))
    expect checked.said() == [
      "ask_again /grown: 1 GB to 9 TB, asks ann@example.com",
      "ask_again /used: 1 GB to 1 GB on 2027-02-01, asks ann@example.com",
      "unchanged /same",
      "This folder has been deleted.",
      "unchanged /gone",
    ]

    desk.send(checked.confirmation())
    expect megabytes_by_status(desk) == [0, 2_000, 9_001_000, 0]
      and step_counts(desk, ids) == [3, 3, 2, 3]
    expect record_as_deleted(desk, ids[0]) fails e and e.message.contains("Only a released folder")
    wait(1m)
    expect mails_to("ann", since) == 1 and last_mail_to("ann", since).contains("/grown (9 TB)")
  })
}

type Meanwhile = resized | matched | described | dated | released | redirected | relisted | crowded

test "nothing is saved if a folder to be updated has changed, or a new one has lost its room" {
  play(() => {
    (desk, di) = (signed_in("admin"), invited("di", :staff).0)
    id = listed(desk, "/p/a")
    checked = previewed_scan(desk, update_and_listing)
    match each(Meanwhile.all) {
      :resized => correct(di, id, details("5 TB"))
      :matched => correct(di, id, details("2 TB"))
      :described => correct(di, id, details("1 TB", "Tides"))
      :dated => correct(di, id, details("1 TB", last_used: "2026-01-01"))
      :released => reply(joined("ann"), id, :release)
      :redirected => redirect(di, id, "cy")
      :relisted => {
        di.send(Server.listing.remove(seen_by(di, id)))
        _ = listed(di, "/p/a")
      }
      :crowded => _ = listed(di, "/p/new/runs")
    }

    before = megabytes_by_status(desk)
    expect desk.send(checked.confirmation()) fails e and e.message.ends_with("Check it again.")
    expect megabytes_by_status(desk) == before
  })
}

test "an unchanged line stops an import only if it would now change its folder" {
  play(() => {
    desk = signed_in("admin")
    (same, _) = (listed(desk, "/p/same"), listed(desk, "/p/a"))
    checked = previewed_scan(desk, "path,size\n/p/same,1 TB\n/p/a,2 TB")
    correct(desk, same, details("5 TB"))
    expect desk.send(checked.confirmation()) fails e and e.message.ends_with("Check it again.")

    correct(desk, same, details("1 TB"))
    reply(joined("ann"), same, :release)
    desk.send(checked.confirmation())
    expect megabytes_by_status(desk) == [0, 1_000_000, 2_000_000, 0]
  })
}

test "a preview can't confirm other updates, or be confirmed twice, or by a member" {
  play(() => {
    (desk, ann) = (signed_in("admin"), joined("ann"))
    _ = listed(desk, "/p/a")
    checked = previewed_scan(desk, update_and_listing)
    other = PreviewedScan { ..checked, text: checked.text.replace("2 TB", "3 TB") }
    expect desk.send(other.confirmation()) fails e and e.message.ends_with("Check it again.")
    expect previewed_scan(ann, checked.text) fails e and e.kind is :forbidden
    expect ann.send(checked.confirmation()) fails e and e.kind is :forbidden
    expect megabytes_by_status(desk) == [0, 0, 1_000_000, 0]

    desk.send(checked.confirmation())
    expect desk.send(checked.confirmation()) fails e and e.message.ends_with("Check it again.")
    expect megabytes_by_status(desk) == [0, 0, 2_001_000, 0]
  })
}

test "a preview's updates are confirmed only with both the box and their fingerprint" {
  play(() => {
    desk = signed_in("admin")
    _ = listed(desk, "/p/a")
    checked = previewed_scan(desk, update_and_listing)
    (is_updating, fingerprint) = each((true, Text("")), (false, copy checked.preview.fingerprint))
    importing = Server.importing.run(checked.text, Seen.of([3]), is_updating, fingerprint)
    expect desk.send(importing) fails e and e.message.ends_with("Check it again.")
    expect megabytes_by_status(desk) == [0, 0, 1_000_000, 0]
  })
}

test "of two imports and a release that race for one folder, just one is saved" {
  play(() => {
    (desk, di, ann) = (signed_in("admin"), invited("di", :staff).0, joined("ann"))
    id = listed(desk, "/p/a")
    clients = [copy desk, copy di, copy ann]
    sent = [
      previewed_scan(desk, update_and_listing).confirmation(),
      previewed_scan(di, "path,size\n/p/a,4 TB").confirmation(),
      Server.answers.give(seen_by(ann, id), :release, ""),
    ]

    are_saved = simulate(only: [], () => tasks.map_index(3, i => clients[i].send(sent[i]) succeeds))
    expect are_saved.count(it => it) == 1
    expect megabytes_by_status(desk) == match are_saved.find(true) {
      some(0) => [0, 0, 2_001_000, 0]
      some(1) => [0, 0, 4_000_000, 0]
      else => [0, 1_000_000, 0, 0]
    }
  })
}

test "an import is saved whole or not at all, even if the server crashes or its disk fails" {
  play(() => {
    desk = signed_in("admin")
    _ = listed(desk, "/p/a")
    importing = previewed_scan(desk, update_and_listing).confirmation()
    same_call = desk.with_header("idempotency-key", "first-scan")
    _ = simulate(() => same_call.post_call(importing))
    expect megabytes_by_status(desk)[2] is 1_000_000 | 2_001_000
    same_call.send(importing)
    kill()
    start([])
    expect megabytes_by_status(desk)[2] == 2_001_000
  })
}
