import tasks
import test_tabs { css }
import time
import server/scenarios
import ../share/space { Space }
import ./account { joined, signed_in }
import ./folders
import ./helpers/requests { listed }
import ./helpers/screens { column_texts }
import ./helpers/values { person }
import ./main { play }
import ./overview
import ./people { invited }
import ./shown { Details }

with scenarios

const mixed_sheet = """
  path,size,email
  /data/ocean,1 TB,ann@example.com
  /data/stars,200 GB,ANN@example.com
  /data/maize,30 GB,bo@example.com
  /data/ocean/,5 TB,bo@example.com
  /data/ocean/runs,5 TB,bo@example.com
  /data,5 TB,bo@example.com
  /old/runs,5 TB,bo@example.com
  /data/rice,lots,bo@example.com
  """

test "a pasted sheet is previewed, with its problems first, and its good lines are listed"
    with test_tabs {
  play(() => {
    desk = signed_in("admin")
    _ = listed(desk, "/old", "cy", "4 GB")
    tab = desk.open_tab("/import")
    tab.paste("Spreadsheet", mixed_sheet)
    tab.click("Check it")
    expect tab.is_visible("3 folders to list, 1.23 TB in all")
    expect tab.is_visible("5 lines will be skipped.")
    expect column_texts(tab, 1) == ["8", "7", "5", "6", "9", "2", "3", "4"]
    expect column_texts(tab, 4) == [
      "/old/runs is inside /old, which is already listed.",
      "This contains the folder on line 4.",
      "This folder is also on line 2.",
      "This is inside the folder on line 2.",
      "Write the size with its unit, as in 820 GB or 1.5T. The most is 100 PB.",
      "Ask ann@example.com",
      "Ask ann@example.com",
      "Ask bo@example.com",
    ]

    tab.click("List 3 folders and ask 2 people")
    expect tab.texts(css("tbody .path")).sorted()
      == ["/data/maize", "/data/ocean", "/data/stars", "/old"]
    expect joined("ann").open_tab("/").texts(css("article h2")) == ["/data/ocean", "/data/stars"]
  })
}

test "a line is previewed and listed with just what it says" {
  play(() => {
    desk = signed_in("admin")
    sheet = "path,size,email,name,description,last_used\n/ocean,10737418240K,ann@example.com,Dr Lee,Tides,2021-06-30"
    expect desk.send(Server.importing.preview(sheet)).lines == [
      PreviewLine { number: 2, path: "/ocean", megabytes: 10_995_117, email: person("ann").email },
    ]

    desk.send(Server.importing.run(sheet, Seen.of([2])))
    [question] =
      joined("ann").send(Server.folders.my_questions()) else panic("she wasn't asked once")
    expect question.version.details == Details {
      size: Space { megabytes: 10_995_117 },
      description: "Tides",
      last_used: time.Date.of(2021, 6, 30),
    }

    expect question.standing is :waiting(asked) and asked.name == "Dr Lee"
  })
}

test "a line that names whoever imports it is skipped, and a colleague can import it" {
  play(() => {
    (admin, clerk) = (signed_in("admin"), invited("clerk", :staff).0)
    sheet = """
      path,size,email
      /p/a,1 GB,ann@example.com
      /p/b,2 GB,admin+old@example.com
      /p/c,4 GB,bo@example.com
      """
    expect admin.send(Server.importing.preview(sheet)).lines.map(line => line.problem else "")
      == ["", "You can't name yourself, so a colleague has to list this folder.", ""]
    expect admin.send(Server.importing.run(sheet, Seen.of([2, 3, 4]))) fails e
      and e.message.contains("Check it again.")
    admin.send(Server.importing.run(sheet, Seen.of([2, 4])))
    expect admin.send(Server.overview.get()).totals.waiting.megabytes == 5_000

    clerk.send(Server.importing.run(sheet, Seen.of([3])))
    expect admin.send(Server.overview.get()).totals.waiting.megabytes == 7_000
    questions = joined("admin+old").send(Server.folders.my_questions())
    expect questions.map(it => it.version.path) == ["/p/b"]
  })
}

test "lines with ditto marks are skipped, and give no folder another's size or user"
    with test_tabs {
  play(() => {
    sheet = """
      path,description,size,email
      /q/a,",1G,ann@example.com
      q/b,",9T,bo@example.com
      /q/c,"Runs, old",1G,ann@example.com
      /q/d,Disks of 3.5",2 GB,bo@example.com
      """
    tab = signed_in("admin").open_tab("/import")
    tab.paste("Spreadsheet", sheet)
    tab.click("Check it")
    skipped = "This line ends inside a quoted cell. A cell can't have a line break."
    expect column_texts(tab, 1) == ["2", "3", "4", "5"]
    expect column_texts(tab, 4) == [skipped, skipped, "Ask ann@example.com", "Ask bo@example.com"]

    tab.click("List 2 folders and ask 2 people")
    expect questions_for("ann") == [`/q/c, 1074 MB: Runs, old`]
    expect questions_for("bo") == [`/q/d, 2000 MB: Disks of 3.5"`]
  })
}

fn questions_for(name: Str) -> List<Text> {
  joined(name).send(Server.folders.my_questions()).map(question => {
    details = question.version.details
    "{question.version.path}, {details.size.megabytes} MB: {details.description}"
  })
}

test "a chosen file is previewed, and editing it takes the preview away" with test_tabs {
  play(() => {
    tab = signed_in("admin").open_tab("/import")
    tab.add_file("old.csv", "text/csv", mixed_sheet)
    tab.type(css("input[type=file]"), "old.csv")
    expect tab.is_visible("List 4 folders and ask 2 people")
    tab.type("Spreadsheet", "folder,size")
    expect not tab.is_visible("List 4 folders and ask 2 people")
    tab.click("Check it")
    expect tab.is_visible("The first line has to name the columns, and it has no “path”.")
  })
}

test "an import lists nothing if another listing has changed what it would do" with test_tabs {
  play(() => {
    desk = signed_in("admin")
    importing = Server.importing.run(mixed_sheet, Seen.of([2, 3, 4, 8]))
    expect joined("ann").send(importing) fails e and e.kind is :forbidden
    _ = listed(desk, "/data/stars")
    expect desk.send(importing) fails e and e.message.contains("Check it again.")
    expect desk.open_tab("/folders").is_visible("1 folder, 1 TB in all")
  })
}

test "of an import and a listing that overlap and race, just one is saved" {
  play(() => {
    desk = signed_in("admin")
    sheet: Text = "path,size,email\n/stars,1 GB,bo@example.com\n/ocean/runs,2 GB,bo@example.com"
    are_saved = simulate(only: [], () => tasks.map_index(2, i => if i == 0 {
      desk.send(Server.importing.run(sheet, Seen.of([2, 3]))) succeeds
    } else {
      listed(desk, "/ocean", "ann", "4 GB") succeeds
    }))

    expect are_saved[0] != are_saved[1]
    expect desk.send(Server.overview.get()).totals.waiting.megabytes
      == (if are_saved[0] { 3_000 } else { 4_000 })
  })
}
