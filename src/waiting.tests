import test_tabs { css }
import server/scenarios { checkpoint, set_peer, wait }
import ./account { joined, signed_in }
import ./helpers/mail { mails_to }
import ./helpers/requests { listed, reply, take_back }
import ./helpers/screens { column_texts }
import ./helpers/surveys { sample_survey }
import ./helpers/values { person }
import ./main { play }

with scenarios, test_tabs

test "staff see who is being asked, longest wait first, and can open just their folders" {
  play(() => {
    sample = sample_survey()
    wait(2h)
    tab = sample.desk.open_tab("/waiting")
    expect tab.is_visible("Waiting on 2 people")
    expect column_texts(tab, 1) == ["cy cy@example.com", "ann ann@example.com"]
    expect column_texts(tab, 2) == ["2", "1"] and column_texts(tab, 3) == ["48 GB", "64 GB"]
    expect column_texts(tab, 4) == ["2 days ago", "2 hours ago"]

    tab.click("ann")
    expect tab.texts(css("tbody .path")) == ["/fresh"]
    tab.click("Stop showing only those waiting on ann@example.com")
    expect tab.count(css("tbody .path")) == 7
    expect sample.ann.send(Server.waiting.people()) fails e and e.kind is :forbidden
  })
}

test "staff can remind someone once a day, and only if they have a question" {
  play(() => {
    (desk, since) = (signed_in("admin"), checkpoint())
    _ = listed(desk, "/ocean", "ann")
    wait(25h)
    tab = desk.open_tab("/waiting")
    expect column_texts(tab, 5) == ["1 day ago"]
    tab.click("Remind ann@example.com")
    wait(1m)
    tab.click("Remind ann@example.com")
    expect tab.screen().contains("ann@example.com was mailed less than a day ago")
    wait(1h)
    expect mails_to("ann", since) == 2
    expect desk.send(Server.waiting.remind(person("bo").email)) fails e
      and e.message == "bo@example.com has no questions left to answer."
  })
}

test "a mail that the relay refuses is shown, and the folder goes on waiting" {
  play(() => {
    desk = signed_in("admin")
    set_peer("smtp", :status(550))
    _ = listed(desk, "/ocean", "ann")
    wait(5m)
    expect column_texts(desk.open_tab("/waiting"), 5) == ["Couldn't be sent"]
  })
}

test "a reminder is refused within a day of a mail, even if all was answered in between" {
  play(() => {
    (desk, ann) = (signed_in("admin"), joined("ann"))
    ocean = listed(desk, "/ocean")
    wait(1m)
    stars = listed(desk, "/stars")
    for id in [copy ocean, stars] { reply(ann, id, :keep) }
    wait(1h)
    take_back(ann, ocean)
    expect desk.send(Server.waiting.remind(person("ann").email)) fails e
      and e.message.contains("less than a day ago")
  })
}

test "the day between reminders counts from when a held-up mail left" {
  play(() => {
    desk = signed_in("admin")
    set_peer("smtp", :down)
    _ = listed(desk, "/ocean")
    wait(2h)
    set_peer("smtp", :ok)
    reminding = Server.waiting.remind(person("ann").email)
    wait(23h)
    expect desk.send(reminding) fails e and e.message.contains("less than a day ago")
    wait(2h)
    desk.send(reminding)
  })
}

test "staff can try again at once after the relay has refused a mail" {
  play(() => {
    desk = signed_in("admin")
    set_peer("smtp", :status(550))
    _ = listed(desk, "/ocean")
    wait(1h)
    set_peer("smtp", :ok)
    since = checkpoint()
    desk.send(Server.waiting.remind(person("ann").email))
    wait(1m)
    expect mails_to("ann", since) == 1
  })
}

test "someone's last mail is still shown after they've answered and taken that back" {
  play(() => {
    (id, ann) = (listed(signed_in("admin"), "/ocean"), joined("ann"))
    wait(1m)
    reply(ann, id, :keep)
    wait(8 * 24h)
    take_back(ann, id)
    expect signed_in("admin").send(Server.waiting.people())[0].delivery is some(:accepted(_))
  })
}

test "a reminder isn't added behind a mail that's still waiting for the relay" {
  play(() => {
    desk = signed_in("admin")
    set_peer("smtp", :down)
    _ = listed(desk, "/ocean")
    wait(25h)
    expect desk.send(Server.waiting.remind(person("ann").email)) fails e
      and e.message == "A mail to ann@example.com is still waiting to go out."
  })
}

type Relay = accepts | refuses | is_down

test "staff see what became of a mail, and may remind unless it's on its way or new" {
  play(() => {
    (desk, ann) = (signed_in("admin"), joined("ann"))
    (relay, is_taken_back) = (each(Relay.accepts, :refuses, :is_down), each(false, true))
    elapsed = each(1h, 23h, 25h, 9 * 24h)
    set_peer("smtp", match relay {
      :accepts => :ok
      :refuses => :status(550)
      :is_down => :down
    })

    id = listed(desk, "/ocean")
    wait(1m)
    if is_taken_back { reply(ann, id, :keep) }
    wait(elapsed)
    if is_taken_back { take_back(ann, id) }

    expect (relay, desk.send(Server.waiting.people())[0].delivery) is (:accepts, some(:accepted(_)))
      | (:refuses, some(:refused(_)))
      | (:is_down, none)

    // A waiting mail is dropped once its question has been answered.
    is_on_its_way = relay is :is_down and not is_taken_back
    is_new = relay is :accepts and elapsed < 24h
    is_reminded = desk.send(Server.waiting.remind(person("ann").email)) succeeds
    expect is_reminded == not (is_on_its_way or is_new)
  })
}
