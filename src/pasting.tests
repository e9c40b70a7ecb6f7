import test_tabs { css }
import server/scenarios
import ./account { joined, signed_in }
import ./folders
import ./helpers/requests { listed, record_as_deleted, reply }
import ./helpers/screens { begin_batch, choice_summary, preview_texts }
import ./main { play }
import ./pasting

with scenarios, test_tabs

test "staff paste what they've deleted, and a folder that was left out stays untouched" {
  play(() => {
    (desk, ann) = (signed_in("admin"), joined("ann"))
    ids = ["/p/a", "/p/b", "/q/x", "/p/c"].map(path => listed(desk, path))
    for id in ids[..3] { reply(ann, id, :release) }
    tab = desk.open_tab("/folders")
    tab.click("Paste paths")
    tab.paste("Paths", "/p/a/\n/p/a\n/p/c\n/q\n/nowhere")
    tab.click("Choose them")
    expect tab.is_visible("Chose 2 folders. 2 paths aren't listed, and chose nothing:")
    expect tab.texts(css("dialog li")) == ["/q", "/nowhere"]
    tab.click("Done")

    begin_batch(tab, "Record as deleted")
    expect preview_texts(tab) == [
      "Will be recorded as deleted: 1 folder, 1 TB",
      "/p/a 1 TB",
      "Left out: 1 folder, 1 TB",
      "/p/c Only a released folder can be recorded as deleted. 1 TB",
    ]

    expect tab.screen().contains("It ends the trail for good")
    reply(ann, ids[3], :release)
    tab.click("Yes, record 1 folder")
    expect ids.map(id => desk.send(Server.folders.one(id)).standing is :deleted)
      == [true, false, false, false]
  })
}

test "pasted paths are added to what's ticked" {
  play(() => {
    desk = signed_in("admin")
    for path in ["/a", "/b", "/c"] { _ = listed(desk, path) }
    tab = desk.open_tab("/folders")
    tab.click("Choose /a")
    tab.click("Choose /b")
    tab.click("Paste paths")
    tab.paste("Paths", "/b\n/c\n")
    tab.click("Choose them")
    expect choice_summary(tab) == "3 folders chosen, 3 TB" and tab.count(css("dialog")) == 0
  })
}

test "a deleted folder that's hidden can still be pasted, and is left out of a deletion" {
  play(() => {
    desk = signed_in("admin")
    id = listed(desk, "/p/a")
    reply(joined("ann"), id, :release)
    record_as_deleted(desk, id)
    tab = desk.open_tab("/folders")
    tab.click("Hide deleted")
    expect tab.count(css("tbody .path")) == 0

    tab.click("Paste paths")
    tab.paste("Paths", "/p/a")
    tab.click("Choose them")
    expect choice_summary(tab) == "1 folder chosen, 1 TB"
    begin_batch(tab, "Record as deleted")
    expect preview_texts(tab)
      == ["Left out: 1 folder, 1 TB", "/p/a This folder has been deleted. 1 TB"]
    expect tab.is_visible("Every folder is left out, so there's nothing to confirm.")
    expect tab.count(css("dialog .primary")) == 0
  })
}

test "paths are read as in an import, and choose nothing inside or around them" {
  play(() => {
    desk = signed_in("admin")
    for path in ["/p/a", "/p/b, c", "/p/3.5\" disks", "/p/d", "/q/x"] { _ = listed(desk, path) }
    known = ["\u{feff}/p/a", "", " //p/./a/\t", `"/p/b, c"`, "/p/b, c", "/p/3.5\" disks", " "]
    unknown = ["/q", "/q/x/y", "/", "p/d", "/q/../p/d", "/P/d", `"/p/d`, "/p/d\t1 TB"]
    text = [known.join("\n"), unknown.join("\n"), "/q"].join("\n")
    pasted = desk.send(Server.pasting.look_up(text.replace("\n", each("\n", "\r", "\r\n"))))
    expect pasted.found.map(it => it.path) == ["/p/a", "/p/b, c", "/p/3.5\" disks"]
    expect pasted.unlisted.join("\n") == unknown.join("\n")
    expect joined("ann").send(Server.pasting.look_up("/p/a")) fails e and e.kind is :forbidden
  })
}
