// The screen where people answer.
import test_tabs { css, in_row, open_tab }
import server/scenarios { becomes_true, wait }
import ./account { join_by_form, joined, signed_in }
import ./folders
import ./helpers/requests { listed, reply, status_of }
import ./helpers/values { person }
import ./main { play }

with scenarios, test_tabs

test "a newcomer finds just their own open questions, largest first" {
  play(() => {
    (desk, bo) = (signed_in("admin"), joined("bo"))
    _ = listed(desk, "/small", "ann", "200 GB")
    _ = listed(desk, "/not-hers", "bo", "9 TB")
    reply(bo, listed(desk, "/large", "bo", "3 TB"), :refer(person("ann")), "Her thesis data")
    wait(2h)

    tab = open_tab("/")
    join_by_form(tab, "ann")
    expect tab.texts(css("article h2")) == ["/large", "/small"]
    expect tab.texts(css("article strong")) == ["3 TB", "200 GB"]
    expect tab.screen().contains("about 2 folders, 3.2 TB in all.")
    expect tab.texts(css(".why p"))
      == ["bo said to ask ann · 2 hours ago", "The help desk (Admin) asked ann · 2 hours ago"]
    expect tab.is_visible("Her thesis data") and tab.texts(css("nav .badge")) == ["2"]
  })
}

test "someone keeps one folder and lets another go" {
  play(() => {
    desk = signed_in("admin")
    (ocean, stars) = (listed(desk, "/ocean"), listed(desk, "/stars"))
    tab = joined("ann").open_tab("/")
    tab.click(in_row("/ocean", "It can go"))
    tab.click("Cancel")
    tab.click(in_row("/ocean", "Keep it"))
    tab.type("Note", "Paper under review")
    tab.click("Yes, keep it")
    tab.click("It can go")
    tab.click("Yes, it can go")
    expect tab.is_visible("Nothing is waiting for your answer.")
    expect status_of(desk, ocean) == :claimed and status_of(desk, stars) == :released

    tab.visit("/folders/{ocean}")
    expect tab.is_visible("Paper under review") and not tab.is_visible("Keep it")
  })
}

test "a referral reaches the colleague's screen, and one that leads back is warned of" {
  play(() => {
    id = listed(signed_in("admin"), "/ocean", "ann")
    (ann, bo) = (joined("ann").open_tab("/folders/{id}"), joined("bo").open_tab("/"))
    ann.click("Ask someone else")
    ann.type("Their name", "Bo Chen")
    ann.type("Their email", "bo@example.com")
    ann.click("Pass the question on")
    expect ann.is_visible("on Bo Chen") and not ann.is_visible("Keep it")

    expect becomes_true(15s, () => bo.is_visible("Ask someone else"))
    bo.click("Ask someone else")
    bo.type("Their name", "Dr Lee")
    bo.type("Their email", "ANN@example.com")
    expect bo.screen().contains("already on this folder's trail")
    bo.click("Mark it as orphaned")

    expect becomes_true(15s, () => ann.is_visible("Orphaned"))
    expect ann.texts(css(".timeline p")) == [
      "The help desk (Admin) asked ann",
      "ann said to ask Bo Chen",
      "bo pointed back to Dr Lee, who was already on the trail",
    ]
  })
}

test "a referral from a card waits for the trail, so that a dead end is warned of" {
  play(() => {
    reply(joined("bo"), listed(signed_in("admin"), "/ocean", "bo"), :refer(person("ann")))
    tab = joined("ann").open_tab("/questions")
    tab.set_network(:late_request(5s), only: "/_calls/folders/one")
    tab.click("Ask someone else")
    tab.type("Their name", "Bo")
    tab.type("Their email", "bo@example.com")
    expect tab.is_disabled("Pass the question on")

    expect becomes_true(15s, () => tab.is_visible("Mark it as orphaned"))
    tab.set_network(:ok)
    wait(10s)  // A refresh may still be on its way.
    tab.click("Mark it as orphaned")
    expect tab.is_visible("Thank you. The folder is now orphaned.")
  })
}

test "someone who can't think of anyone orphans the folder" {
  play(() => {
    id = listed(signed_in("admin"), "/ocean", "ann")
    tab = joined("ann").open_tab("/folders/{id}")
    tab.click("Ask someone else")
    tab.click("I can't think of anyone")
    tab.click("Mark it as orphaned")
    expect tab.is_visible("Orphaned") and tab.is_visible("ann knew of nobody else to ask")
  })
}

test "an answer is given once, whatever the network does" {
  play(() => {
    (id, ann) = (listed(signed_in("admin"), "/ocean", "ann"), joined("ann"))
    tab = ann.open_tab("/")
    tab.click("Keep it")
    tab.set_network(each(:lost_request(1), :lost_reply(1), :repeat(5s)))
    tab.click("Yes, keep it")
    wait(45s)
    expect ann.send(Server.folders.one(id)).steps.size == 2
    expect tab.is_visible("Nothing is waiting for your answer.")
  })
}

test "an answer that's overtaken by one from another device is refused, and says why" {
  play(() => {
    (id, ann) = (listed(signed_in("admin"), "/ocean", "ann"), joined("ann"))
    tab = ann.open_tab("/")
    tab.click("It can go")
    tab.set_network(:late_request(2s))
    tab.click("Yes, it can go")
    reply(ann, id, :refer(person("bo")))
    expect becomes_true(10s, () => tab.screen().contains("Only bo can answer now."))
    expect status_of(ann, id) == :waiting
  })
}
