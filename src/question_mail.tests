import calls { Seen }
import server/scenarios { becomes_true, checkpoint, kill, last_as_reply, set_peer, start, wait }
import ./account { joined, signed_in }
import ./helpers/mail { last_mail_to, mails_to }
import ./helpers/requests { listed, redirect, reply, status_of, take_back }
import ./helpers/values { person }
import ./importing
import ./main { play }

with scenarios

test "each person is mailed as the question reaches them, but not when it loops back" {
  play(() => {
    (desk, ann, bo) = (signed_in("admin"), joined("ann"), joined("bo"))
    since = checkpoint()
    id = listed(desk, "/ocean", "ann", "2 TB")
    wait(1m)
    expect last_mail_to("ann", since).contains("  /ocean (2 TB)")
    expect last_mail_to("ann", since).contains("https://app.example/questions")

    reply(ann, id, :refer(person("bo")), "Buy my pills")
    wait(1m)
    expect last_mail_to("bo", since).contains("/ocean (2 TB, passed on by ann@example.com)")
    expect not last_mail_to("bo", since).contains("pills")
    expect last_as_reply(since.outgoing_calls("MAIL bo@example.com")).header("subject")
      == "Whose folder is this? 1 question for you"

    reply(bo, id, :refer(person("ann")))
    redirect(desk, id, "cy")
    wait(1h)
    expect ["ann", "bo", "cy"].map(name => mails_to(name, since)) == [1, 1, 1]
  })
}

test "an import makes one mail for each person, with only their own folders" {
  play(() => {
    var sheet = "path,size,email\n/stars,1 TB,bo@example.com"
    for size in 1..=23 { sheet.add("\n/run-{size},{size} GB,ann@example.com") }
    since = checkpoint()
    signed_in("admin").send(Server.importing.run(sheet, Seen.of(List.filled_by(24, i => i + 2))))
    wait(1h)
    expect mails_to("ann", since) == 1 and mails_to("bo", since) == 1
    letter = last_mail_to("ann", since)
    expect letter.contains("/run-4 (4 GB)") and letter.contains("and 3 more")
    expect not letter.contains("/run-3 ") and not letter.contains("/stars")
  })
}

test "questions that come soon after a mail wait ten minutes, and go together" {
  play(() => {
    (desk, since) = (signed_in("admin"), checkpoint())
    for path in ["/a", "/b", "/c"] {
      _ = listed(desk, path)
      wait(2m)
    }

    expect mails_to("ann", since) == 1
    wait(5m)
    expect mails_to("ann", since) == 2 and last_mail_to("ann", since).contains("/c (1 TB)")
  })
}

test "silence gets two weekly reminders and nothing else, and an answer stops them" {
  play(() => {
    (desk, bo) = (signed_in("admin"), joined("bo"))
    since = checkpoint()
    (silent, answered) = (listed(desk, "/ocean", "ann"), listed(desk, "/stars", "bo"))
    wait(1m)
    reply(bo, answered, :keep)

    wait(6 * 24h)
    expect mails_to("ann", since) == 1
    wait(2 * 24h)
    expect mails_to("ann", since) == 2
    wait(7 * 24h)
    expect mails_to("ann", since) == 3
    wait(60 * 24h)
    expect mails_to("ann", since) == 3 and mails_to("bo", since) == 1
    expect status_of(signed_in("admin"), silent) == :waiting
  })
}

test "a new question starts the reminders over, but taking an answer back sends nothing" {
  play(() => {
    (desk, bo) = (signed_in("admin"), joined("bo"))
    _ = listed(desk, "/ocean", "ann")
    kept = listed(desk, "/maize", "bo")
    reply(bo, kept, :keep)
    wait(15 * 24h)

    since = checkpoint()
    _ = listed(signed_in("admin"), "/stars", "ann")
    take_back(signed_in("bo"), kept)
    wait(30 * 24h)
    expect mails_to("ann", since) == 3 and mails_to("bo", since) == 0
  })
}

test "a question is mailed after the relay's outage and a restart" {
  play(() => {
    set_peer("smtp", :down)
    _ = listed(signed_in("admin"), "/ocean", "ann")
    wait(5m)
    kill()
    set_peer("smtp", :ok)
    since = checkpoint()
    start([])
    wait(30m)
    expect mails_to("ann", since) == 1
  })
}

test "a mail that's held up isn't sent once its question has been answered" {
  play(() => {
    (desk, ann) = (signed_in("admin"), joined("ann"))
    set_peer("smtp", :down)
    id = listed(desk, "/ocean", "ann")
    wait(5m)
    reply(ann, id, :keep)
    set_peer("smtp", :ok)
    since = checkpoint()
    wait(30m)
    expect mails_to("ann", since) == 0
  })
}

test "mails that were held up don't arrive together, or within ten minutes of the next" {
  play(() => {
    (desk, since) = (signed_in("admin"), checkpoint())
    set_peer("smtp", :down)
    _ = listed(desk, "/ocean")
    wait(4m)
    if each(true, false) { _ = listed(desk, "/stars") }
    wait(each(0m, 5m, 30m))
    set_peer("smtp", :ok)
    held = checkpoint()
    expect becomes_true(1h, () => mails_to("ann", held) > 0)
    _ = listed(desk, "/maize")
    wait(9m)
    expect mails_to("ann", held) == 1
    wait(2m)
    expect mails_to("ann", held) == 2 and last_mail_to("ann", since).contains("/maize")
  })
}

test "a question is mailed once the relay is back from four days' outage" {
  play(() => {
    set_peer("smtp", :down)
    _ = listed(signed_in("admin"), "/ocean")
    wait(4 * 24h)
    set_peer("smtp", :ok)
    since = checkpoint()
    wait(1h)
    expect mails_to("ann", since) == 1
  })
}

test "a question that was held up for nearly a week isn't followed at once by its reminder" {
  play(() => {
    set_peer("smtp", :down)
    _ = listed(signed_in("admin"), "/ocean")
    wait(7 * 24h - 1h)
    set_peer("smtp", :ok)
    since = checkpoint()
    wait(24h)
    expect mails_to("ann", since) == 1
  })
}

test "an outage of any length loses no mail, and leaves the reminders a week apart" {
  set_time_limit(2m)
  play(() => {
    (already_sent, outage) = (each(0, 1, 2), each(2h, 2 * 24h, 4 * 24h, 8 * 24h, 22 * 24h))
    if already_sent == 0 { set_peer("smtp", :down) }
    _ = listed(signed_in("admin"), "/ocean")
    if already_sent > 0 {
      wait(already_sent * 7 * 24h - 1h)
      set_peer("smtp", :down)
    }

    wait(outage)
    set_peer("smtp", :ok)
    since = checkpoint()
    wait(1h)
    expect mails_to("ann", since) == 1

    // Each reminder that's left comes a week after the mail before it.
    for week in 1..=(2 - already_sent) {
      wait(7 * 24h - 2h)
      expect mails_to("ann", since) == week
      wait(2h)
      expect mails_to("ann", since) == week + 1
    }

    wait(30 * 24h)
    expect already_sent + mails_to("ann", since) == 3
  })
}
