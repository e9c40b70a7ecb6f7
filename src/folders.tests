import test_tabs { css }
import server/scenarios { anonymous }
import ./account { joined, signed_in }
import ./answers { Answer }
import ./helpers/requests { listed, redirect, reply }
import ./helpers/values { person }
import ./main { play }

with scenarios

test "a folder is seen by staff and by whoever is asked, even if they join later" {
  play(() => {
    desk = signed_in("admin")
    opening = Server.folders.one(listed(desk, "/ocean", "ann"))
    expect desk.send(opening).version.path == "/ocean"
    expect joined("Ann").send(opening).version.path == "/ocean"
    expect joined("mal").send(opening) fails e and e.kind is :not_found
    expect anonymous().send(opening) fails e and e.kind is :signed_out
  })
}

test "listing a folder leads to its page, which shows what was entered" with test_tabs {
  play(() => {
    tab = signed_in("admin").open_tab("/new-folder")
    tab.type("Path", "/projects/ocean/")
    tab.type("Size", "1.5T")
    tab.type("Last used (optional)", "2021-06-30")
    tab.type("What's in it (optional)", "Tide models")
    tab.type("Their name", "Ann Lee")
    tab.type("Their email", "Ann@example.com")
    tab.click("List it and ask")
    expect tab.texts(css("h1")) == ["/projects/ocean"] and tab.is_visible("Tide models")
    expect tab.texts(css(".stats dd")) == ["Waiting", "on Ann Lee", "1.65 TB", "Jun 30, 2021"]
    expect tab.texts(css(".timeline p")) == ["The help desk (Admin) asked Ann Lee"]
    expect tab.is_visible("ann@example.com")
  })
}

// The page reads a size itself, in JavaScript, whose own numbers stop being exact at 9 PB.
test "the form reads a large count of bytes exactly" with test_tabs {
  play(() => {
    desk = signed_in("admin")
    tab = desk.open_tab("/new-folder")
    tab.type("Path", "/archive")
    tab.type("Size", "99999999999000001 B")
    tab.type("Their name", "Ann Lee")
    tab.type("Their email", "ann@example.com")
    tab.click("List it and ask")
    saved = desk.send(Server.folders.one(tab.address().replace("/folders/", "")))
    expect saved.version.details.size.megabytes == 100_000_000_000
  })
}

test "the map has the people in order, and shows where a dead end leads back to" with test_tabs {
  play(() => {
    (desk, ann, bo, cy) = (signed_in("admin"), joined("ann"), joined("bo"), joined("cy"))
    id = listed(desk, "/ocean", "ann")
    reply(ann, id, :refer(person("bo")))
    reply(bo, id, :refer(person("cy")))
    reply(cy, id, :refer(person("bo")))
    tab = desk.open_tab("/folders/{id}")
    expect tab.texts(css(".stop b")) == ["ann", "bo", "cy"]
    expect tab.texts(css(".last small, .loop")) == ["Dead end", "back to bo"]

    redirect(desk, id, "di")
    tab.reload()
    expect tab.texts(css(".stop.from-desk b")) == ["ann", "di"]
    expect tab.texts(css(".last small, .loop")) == ["Being asked"]
  })
}

test "a folder's page says who kept or released it" with test_tabs {
  play(() => {
    (id, ann, bo) = (listed(signed_in("admin"), "/ocean", "ann"), joined("ann"), joined("bo"))
    (answer, status, outcome) =
      each((Answer.keep, "Claimed", "Keeping it"), (Answer.release, "Released", "Let it go"))
    reply(ann, id, :refer(person("bo")))
    reply(bo, id, answer)
    tab = ann.open_tab("/folders/{id}")
    expect tab.texts(css(".stats dd")) == [status, "by bo", "1 TB"]
    expect tab.texts(css(".stop small")) == ["Last known user", outcome]
  })
}
