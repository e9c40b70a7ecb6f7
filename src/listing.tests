import tasks
import test_tabs
import server/scenarios { becomes_true }
import ./account { joined, signed_in }
import ./answers
import ./folders
import ./helpers/requests { correct, listed, reply, seen_by, status_of }
import ./helpers/values { details, new_folder }
import ./main { play }
import ./people { invited }

with scenarios

test "only staff can list a folder" {
  play(() => {
    adding = Server.listing.add(new_folder("/projects/ocean"))
    expect joined("ann").send(adding) fails e and e.kind is :forbidden
    _ = signed_in("admin").send(adding)
  })
}

test "staff can't list an unanswered folder again as their own, but a colleague can ask them" {
  play(() => {
    (admin, clerk) = (signed_in("admin"), invited("clerk", :staff).0)
    admin.send(Server.listing.remove(seen_by(admin, listed(admin, "/p/ocean", "ann"))))
    for own in ["admin", "Admin+x"] {
      expect listed(admin, "/p/ocean", own) fails e
        and e.message == "You can't name yourself, so a colleague has to list this folder."
    }

    id = listed(clerk, "/p/ocean", "admin")
    reply(admin, id, :release)
    expect status_of(admin, id) == :released
  })
}

test "the form refuses someone's plain address if they sign in with a tagged one" with test_tabs {
  play(() => {
    tab = invited("di+desk", :staff).0.open_tab("/new-folder")
    tab.type("Path", "/p/ocean")
    tab.type("Size", "1 GB")
    tab.type("Their name", "Di")
    tab.type("Their email", "di@example.com")
    tab.click("List it and ask")
    expect tab.is_visible("You can't name yourself, so a colleague has to list this folder.")
    expect tab.address() == "/new-folder"
  })
}

test "a folder is refused if its space is already counted in another" {
  play(() => {
    desk = signed_in("admin")
    _ = listed(desk, "/projects/ocean")
    expect listed(desk, "/projects/ocean/2019/runs") fails e
      and e.message
        == "/projects/ocean/2019/runs is inside /projects/ocean, which is already listed."
    expect listed(desk, "/projects") fails e
      and e.message == "/projects contains /projects/ocean, which is already listed."

    // These only begin alike, and the last is as long as a path can be.
    for path in ["/projects/oceans", "/projects/oce", "/project", "/x".repeat(500)] {
      _ = listed(desk, path)
    }
  })
}

test "of two staff who list a folder and its parent at once, one is refused" {
  play(() => {
    simulate(only: [], () => {
      (desks, paths) = ([signed_in("admin"), invited("sam", :staff).0], ["/ocean", "/ocean/runs"])
      replies =
        tasks.map_index(2, i => desks[i].post_call(Server.listing.add(new_folder(paths[i]))))
      expect replies.count(it => it.status() == 200) == 1
      expect replies.count(it => it.contains("already listed")) == 1
    })
  })
}

test "the form explains a bad path, a bad size and a folder that's already listed" with test_tabs {
  play(() => {
    desk = signed_in("admin")
    _ = listed(desk, "/projects/ocean")
    tab = desk.open_tab("/new-folder")
    tab.type("Path", "ocean")
    tab.type("Size", "820")
    tab.type("Their name", "Ann")
    tab.type("Their email", "ann@example.com")
    tab.click("List it and ask")
    expect tab.screen().contains("be a full path, such as /projects/ocean")
    expect tab.screen().contains("be a size with its unit")

    tab.type("Path", "/projects/ocean/")
    tab.type("Size", "820 GB")
    tab.click("List it and ask")
    expect tab.is_visible("/projects/ocean is already listed.")
  })
}

test "staff correct the details, and a decision about the old ones is refused" with test_tabs {
  play(() => {
    (desk, ann) = (signed_in("admin"), joined("ann"))
    id = listed(desk, "/ocean", "ann", "1.5T")
    seen = seen_by(ann, id)
    unchanged = Edit.of(seen.value.details, seen.value.details)
    expect ann.send(Server.listing.correct(id, unchanged)) fails e and e.kind is :forbidden

    tab = desk.open_tab("/folders/{id}")
    tab.click("Correct details")
    expect tab.value("Size") == "1.649268 TB"
    tab.type("Size", "40 TB")
    tab.type("Last used (optional)", "2021-06-30")
    tab.type("What's in it (optional)", "Tide models")
    tab.click("Save")
    expect tab.is_visible("40 TB") and not tab.is_visible("Save")
    expect tab.is_visible("Jun 30, 2021") and tab.is_visible("Tide models")
    expect desk.send(Server.listing.remove(seen)) fails e and e.code == "changed_elsewhere"
    expect desk.send(Server.listing.correct(id, unchanged)) fails e
      and e.code == "changed_elsewhere"
    expect ann.send(Server.answers.give(seen, :release, "")) fails e
      and e.code == "changed_elsewhere"
  })
}

test "a folder can be taken off the list, but only until someone answers" with test_tabs {
  play(() => {
    (desk, ann) = (signed_in("admin"), joined("ann"))
    (mistake, answered) = (listed(desk, "/oceam"), listed(desk, "/stars"))
    reply(ann, answered, :keep)
    expect desk.send(Server.listing.remove(seen_by(desk, answered))) fails e
      and e.message == "Someone has answered, so this folder stays on the list."
    expect ann.send(Server.listing.remove(seen_by(ann, mistake))) fails e and e.kind is :forbidden
    expect not desk.open_tab("/folders/{answered}").is_visible("Take off the list")

    tab = desk.open_tab("/folders/{mistake}")
    tab.click("Take off the list")
    tab.click("Take it off")
    expect not tab.address().contains(mistake) and not tab.screen().contains("isn't on the list")
    expect ann.send(Server.folders.my_questions()).is_empty()
  })
}

test "someone who is about to release a folder is stopped once if its size changes" with test_tabs {
  play(() => {
    (desk, ann) = (signed_in("admin"), joined("ann"))
    id = listed(desk, "/ocean", "ann", "1 GB")
    tab = ann.open_tab("/")
    tab.click("It can go")
    correct(desk, id, details("9 TB"))
    expect becomes_true(15s, () => tab.screen().contains("delete all 9 TB"))

    tab.click("Yes, it can go")
    expect tab.screen().contains("has changed since") and status_of(desk, id) == :waiting
    tab.click("Yes, it can go")
    expect status_of(desk, id) == :released
  })
}
