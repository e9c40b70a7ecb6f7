import tasks
import test_tabs { css }
import server/scenarios
import ./account { joined, signed_in }
import ./answers { Answer }
import ./folders
import ./helpers/requests {
  listed, record_as_deleted, redirect, reply, seen_by, status_of, take_back,
}
import ./helpers/values { person }
import ./main { play }
import ./people { invited, set_account_disabled }
import ./trail { Standing }

with scenarios

test "once the help desk asks someone new, the silent person can't answer" {
  play(() => {
    (desk, ann) = (signed_in("admin"), joined("ann"))
    id = listed(desk, "/ocean", "ann")
    expect redirect(ann, id, "bo") fails e and e.kind is :forbidden
    expect redirect(desk, id, "ann") fails e and e.message == "ann is already being asked."
    redirect(desk, id, "bo")
    expect reply(ann, id, :release) fails e and e.message == "Only bo can answer now."
  })
}

test "the help desk can't take a question for themselves, or go past a keeper" {
  play(() => {
    (desk, ann) = (signed_in("admin"), joined("ann"))
    id = listed(desk, "/ocean", "ann")
    expect redirect(desk, id, "admin") fails e and e.message.contains("to yourself")
    reply(ann, id, :keep)
    expect redirect(desk, id, "bo") fails e and e.message.contains("ann is keeping this folder")
    expect take_back(desk, id) fails e and e.kind is :forbidden
  })
}

test "a tag doesn't let staff redirect to themselves, but makes a new person in a referral" {
  play(() => {
    (desk, ann) = (signed_in("admin"), joined("ann"))
    id = listed(desk, "/p/two", "ann")
    expect redirect(desk, id, "admin+x") fails e and e.message.contains("to yourself")
    reply(ann, id, :refer(person("ann+x")))
    expect desk.send(Server.folders.one(id)).standing == :waiting(person("ann+x"))
  })
}

test "staff can be referred to, or asked by a colleague, about a folder that they listed" {
  play(() => {
    desk = signed_in("admin")
    (referred, redirected) = (listed(desk, "/p/a", "ann"), listed(desk, "/p/b", "ann"))
    reply(joined("ann"), referred, :refer(person("admin")))
    redirect(invited("clerk", :staff).0, redirected, "admin")
    for id in [referred, redirected] {
      reply(desk, id, :release)
      expect status_of(desk, id) == :released
    }
  })
}

test "only a released folder is recorded as deleted, and nothing follows that" {
  play(() => {
    (desk, ann) = (signed_in("admin"), joined("ann"))
    (ocean, other) = (listed(desk, "/ocean"), listed(desk, "/other"))
    if each(none, some(Answer.keep), some(Answer.refer(person("ann")))) is some(answer) {
      reply(ann, other, answer)
    }

    expect record_as_deleted(desk, other) fails e and e.message.contains("Only a released folder")

    reply(ann, ocean, :release)
    expect record_as_deleted(ann, ocean) fails e and e.kind is :forbidden
    record_as_deleted(desk, ocean)
    expect status_of(desk, ocean) == :released
    expect take_back(ann, ocean) fails e and e.message == "This folder has been deleted."
    expect redirect(desk, ocean, "bo") fails e and e.message == "This folder has been deleted."
  })
}

test "a release that has been taken back stops a deletion from a screen that's behind" {
  play(() => {
    (desk, ann) = (signed_in("admin"), joined("ann"))
    id = listed(desk, "/ocean")
    reply(ann, id, :release)
    deleting = Server.desk.record_deletion(seen_by(desk, id), "")
    take_back(ann, id)
    expect desk.send(deleting) fails e and e.kind is :forbidden
    reply(ann, id, :release)
    expect desk.send(deleting) fails e and e.code == "changed_elsewhere"
  })
}

test "if a release is taken back as its deletion is recorded, just one of them stands" {
  play(() => {
    (desk, ann) = (signed_in("admin"), joined("ann"))
    id = listed(desk, "/ocean")
    reply(ann, id, :release)
    seen = seen_by(desk, id)
    statuses = simulate(only: [], () => tasks.map_index(2, i => if i == 0 {
      ann.post_call(Server.answers.take_back(seen, "")).status()
    } else {
      desk.post_call(Server.desk.record_deletion(seen, "")).status()
    }))

    standing = desk.send(Server.folders.one(id)).standing
    expect statuses.sorted() == [200, 403]
    expect standing
      == (if statuses[0] == 200 { Standing.waiting(person("ann")) } else { Standing.deleted })
  })
}

test "a referral can't be taken back, and nor can the next person's answer" {
  play(() => {
    (id, ann) = (listed(signed_in("admin"), "/ocean"), joined("ann"))
    reply(ann, id, :refer(person("bo")))
    expect take_back(ann, id) fails e and e.kind is :forbidden
    reply(joined("bo"), id, :keep)
    expect take_back(ann, id) fails e and e.kind is :forbidden
  })
}

test "someone can change their mind five times, and is then told that their answer stands"
    with test_tabs {
  play(() => {
    (desk, ann) = (signed_in("admin"), joined("ann"))
    (id, answer) = (listed(desk, "/ocean"), each(Answer.keep, Answer.release))
    for _ in 0..5 {
      reply(ann, id, answer)
      expect not ann.send(Server.folders.one(id)).is_answer_final
      take_back(ann, id)
    }

    reply(ann, id, answer)
    expect take_back(ann, id) fails e
      and e.message == "You've taken back your answer too often, so this one stands."
    notice = "You've used all your take-backs, so your answer stands."
    expect ann.open_tab("/folders/{id}").is_visible(notice)
    expect not desk.open_tab("/folders/{id}").is_visible(notice)

    // It no longer stands once the question is someone else's.
    set_account_disabled(desk, "ann", true)
    redirect(desk, id, "bo")
    set_account_disabled(desk, "ann", false)
    expect take_back(signed_in("ann"), id) fails e and e.message.starts_with("Only whoever kept")
  })
}

test "an orphan gets a new lead, who changes their mind, and it's deleted" with test_tabs {
  play(() => {
    (desk, ann, bo) = (signed_in("admin"), joined("ann"), joined("bo"))
    id = listed(desk, "/ocean")
    reply(ann, id, :refer(person("ann")))
    expect ann.open_tab("/folders/{id}").count(css("main button")) == 0

    office = desk.open_tab("/folders/{id}")
    office.click("Ask someone new")
    office.type("Their name", "Bo Chen")
    office.type("Their email", "bo@example.com")
    office.click("Ask them")
    reply(bo, id, :keep)

    tab = bo.open_tab("/folders/{id}")
    tab.click("Take back my answer")
    tab.click("Yes, take it back")
    tab.click("It can go")
    tab.click("Yes, it can go")

    office.reload()
    office.click("Record as deleted")
    office.click("Yes, it's deleted")
    expect office.texts(css(".stats dd")) == ["Released", "and since deleted", "1 TB"]
    expect office.texts(css(".timeline p"))[2..] == [
      "The help desk (Admin) asked Bo Chen",
      "bo said to keep it",
      "bo took back their answer",
      "bo said that it can go",
      "The help desk (Admin) deleted the folder",
    ]
  })
}
