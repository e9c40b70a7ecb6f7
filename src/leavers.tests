// What becomes of a folder whose keeper has left.
import tasks
import test_tabs { css }
import server/scenarios { becomes_true }
import ./account { joined, signed_in }
import ./desk
import ./folders
import ./helpers/requests {
  listed, megabytes_by_status, redirect, reply, seen_by, status_of, take_back,
}
import ./helpers/values { person }
import ./main { play }
import ./people { invited, set_account_disabled }

with scenarios

test "staff can ask someone else about a claimed folder only while its keeper is disabled" {
  play(() => {
    (desk, bo) = (signed_in("admin"), joined("bo"))
    (a, b) = (listed(desk, "/p/a", "bo", "5 TB"), listed(desk, "/p/b", "bo", "1 TB"))
    reply(bo, a, :keep)
    reply(bo, b, :keep)
    expect redirect(desk, a, "cy") fails e and e.message.contains("bo is keeping this folder")

    set_account_disabled(desk, "bo", true)
    expect megabytes_by_status(desk) == [6_000_000, 0, 0, 0]
    redirect(desk, a, "cy")
    expect megabytes_by_status(desk) == [1_000_000, 0, 5_000_000, 0]

    set_account_disabled(desk, "bo", false)
    expect redirect(desk, b, "cy") fails e and e.message.contains("bo is keeping this folder")
    returned = signed_in("bo")
    shown = returned.send(Server.folders.one(a))
    expect shown.steps.size == 3 and shown.standing == :waiting(person("cy"))
    expect reply(returned, a, :keep) fails e and e.message == "Only cy can answer now."
    expect take_back(returned, a) fails e and e.kind is :forbidden
  })
}

test "the folder's screen tells staff that its keeper is disabled, and so does the new step"
    with test_tabs {
  play(() => {
    (desk, ann) = (signed_in("admin"), joined("ann"))
    id = listed(desk, "/p/a", "ann")
    reply(ann, id, :refer(person("bo")))
    reply(joined("bo"), id, :keep)
    (office, as_ann_saw_it) = (desk.open_tab("/folders/{id}"), ann.send(Server.folders.one(id)))
    expect office.count(css(".alert")) == 0 and not office.is_visible("Ask someone new")

    set_account_disabled(desk, "bo", true)
    expect ann.send(Server.folders.one(id)) == as_ann_saw_it
    expect not ann.send(Server.folders.is_keeper_disabled(id))
    notice = "bo is keeping this folder, but their account is disabled. You can ask someone new."
    expect becomes_true(15s, () => office.is_visible(notice))
    office.click("Ask someone new")
    office.type("Their name", "Cy")
    office.type("Their email", "cy@example.com")
    office.click("Ask them")
    expect not office.is_visible(notice)

    redirect(desk, id, "di")
    set_account_disabled(desk, "bo", false)
    expect ann.open_tab("/folders/{id}").texts(css(".timeline p"))[3..] == [
      "The help desk (Admin) asked Cy, since bo's account was disabled",
      "The help desk (Admin) asked di",
    ]
  })
}

test "a keeper's account is found whether they joined, were invited or were the first admin" {
  play(() => {
    (desk, _, _) = (invited("di", :admin).0, joined("Bo"), invited("cy"))
    keeper = each("bo", "cy", "admin")
    id = listed(desk, "/p/a", keeper)
    reply(signed_in(keeper), id, :keep)
    set_account_disabled(desk, keeper, true)
    redirect(desk, id, "ann")
    expect status_of(desk, id) == :waiting
  })
}

test "the new question can't go to the disabled keeper, or to whoever asks it" {
  play(() => {
    desk = signed_in("admin")
    id = listed(desk, "/p/a", "bo")
    reply(joined("bo"), id, :keep)
    set_account_disabled(desk, "bo", true)
    expect redirect(desk, id, "bo") fails e
      and e.message == "bo's account is disabled, so ask someone else."
    expect redirect(desk, id, "admin+x") fails e and e.message.contains("to yourself")
  })
}

test "a screen that's behind can't overrule a keeper who has been enabled again" {
  play(() => {
    desk = signed_in("admin")
    id = listed(desk, "/p/a", "bo")
    reply(joined("bo"), id, :keep)
    set_account_disabled(desk, "bo", true)
    asking = Server.desk.ask(seen_by(desk, id), person("cy"), "")
    set_account_disabled(desk, "bo", false)
    expect desk.send(asking) fails e and e.message.contains("bo is keeping this folder")
  })
}

test "if a keeper is enabled as someone else is asked, the folder is as the reply says" {
  play(() => {
    (desk, clerk, (bo, bo_id)) = (signed_in("admin"), invited("clerk", :staff).0, invited("bo"))
    id = listed(desk, "/p/a", "bo")
    reply(bo, id, :keep)
    set_account_disabled(desk, "bo", true)
    seen = seen_by(desk, id)
    statuses = simulate(only: [], () => tasks.map_index(2, i => if i == 0 {
      desk.post_call(Server.people.set_disabled(bo_id, false)).status()
    } else {
      clerk.post_call(Server.desk.ask(seen, person("cy"), "")).status()
    }))

    expect statuses[0] == 200
    expect (statuses[1], status_of(desk, id)) is (200, :waiting) | (403, :claimed)
  })
}
