import server/scenarios { TestClient, checkpoint, kill, set_peer, start, wait }
import ./account { joined, signed_in }
import ./answers { reply, seen_by }
import ./desk { redirect }
import ./listing { listed }
import ./main { play }
import ./people { set_account_disabled }
import ./question_mail { last_mail_to, mails_to }
import ./trail { person }

with scenarios

// Bo keeps /p/a and /p/b, has had his mail about them, and is disabled. Returns the id of /p/a.
fn left_behind(desk: TestClient) -> Text {
  bo = joined("bo")
  ids = [listed(desk, "/p/a", "bo", "5 TB"), listed(desk, "/p/b", "bo")]
  for id in ids { reply(bo, id, :keep, "Thesis data") }
  set_account_disabled(desk, "bo", true)
  wait(1h)
  copy ids[0]
}

test "an overruled keeper is mailed once, with who did it and who is asked, but no note" {
  play(() => {
    desk = signed_in("admin")
    (id, since) = (left_behind(desk), checkpoint())
    desk.send(Server.desk.ask(seen_by(desk, id), person("cy"), "Buy my pills"))
    set_account_disabled(desk, "bo", each(true, false))
    wait(30 * 24h)

    expect mails_to("bo", since) == 1
    letter = last_mail_to("bo", since)
    expect letter.contains(
      "Admin of the supercomputing help desk asked someone else about 1 folder "
    )
    expect letter.contains("  /p/a (5 TB)") and letter.contains("cy (cy@example.com) is now being")
    expect not ["/p/b", "pills", "Thesis", "admin@", " more"].any(it => letter.contains(it))
  })
}

test "a redirect that's refused, or that overrules nobody, mails no keeper" {
  play(() => {
    desk = signed_in("admin")
    (kept, ann) = (left_behind(desk), joined("ann"))
    (silent, released) = (listed(desk, "/silent", "bo"), listed(desk, "/released", "ann"))
    reply(ann, released, :release)
    wait(1h)

    since = checkpoint()
    expect redirect(desk, kept, "admin+x") fails _
    for id in [silent, released] { redirect(desk, id, "cy") }
    wait(1h)
    expect ["ann", "bo"].map(name => mails_to(name, since)) == [0, 0]
  })
}

test "a keeper's mail waits out a long outage of the relay, and a restart" {
  play(() => {
    desk = signed_in("admin")
    id = left_behind(desk)
    set_peer("smtp", :down)
    redirect(desk, id, "cy")
    wait(4 * 24h)
    kill()
    set_peer("smtp", :ok)
    since = checkpoint()
    start([])
    wait(1h)
    expect mails_to("bo", since) == 1
  })
}
