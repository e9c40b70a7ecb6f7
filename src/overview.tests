import test_tabs { css }
import server/scenarios { becomes_true, wait }
import ./account { joined, signed_in }
import ./helpers/requests { listed, reply }
import ./helpers/surveys { sample_survey }
import ./helpers/values { person }
import ./main { play }

with scenarios, test_tabs

test "staff start at the overview, which counts each folder under one status" {
  play(() => {
    sample = sample_survey()
    tab = sample.desk.open_tab("/")
    expect tab.is_visible("7 folders, 127 GB in all. Deleting has freed 2 GB so far.")
    expect tab.texts(css(".figure .name")) == ["Claimed", "Released", "Waiting", "Orphaned"]
    expect tab.texts(css(".figure strong")) == ["1 GB", "6 GB", "112 GB", "8 GB"]
    expect tab.texts(css(".figure .count")) == ["1 folder", "2 folders", "3 folders", "1 folder"]
    bar = ["claimed", "released", "waiting", "orphaned"].map(status => css(".bar .is-{status}"))
    expect bar.filter_map(it => tab.attribute(it, "x")) == ["0.00%", "0.79%", "5.51%", "93.70%"]
    expect bar.filter_map(it => tab.attribute(it, "width")) == ["0.79%", "4.72%", "88.19%", "6.30%"]

    expect tab.texts(css("#orphans .path")) == ["/lost"]
    expect tab.texts(css("#to-delete .path")) == ["/free"]
    tab.click("See all: 1 folder, 4 GB")
    expect tab.texts(css("tbody .path")) == ["/free"]
    expect sample.ann.send(Server.overview.get()) fails e and e.kind is :forbidden
  })
}

test "an answer moves its folder's size to another status as staff watch" {
  play(() => {
    (desk, ann) = (signed_in("admin"), joined("ann"))
    tab = desk.open_tab("/")
    expect tab.screen().contains("No folders have been listed yet.")
    (ocean, stars) =
      (listed(desk, "/ocean", "ann", "3 TB"), listed(desk, "/stars", "ann", "500 GB"))
    _ = listed(desk, "/quiet", "bo", "1 GB")
    reply(ann, stars, :refer(person("bo")))
    wait(1m)
    reply(ann, ocean, :release)
    expect becomes_true(
      15s,
      () => tab.texts(css(".figure strong")) == ["0 MB", "3 TB", "501 GB", "0 MB"],
    )
    expect tab.texts(css("#news li > div > span"))
      == ["ann said that it can go", "ann said to ask bo"]
  })
}

test "the overview shows the five largest orphans, and counts them all" {
  play(() => {
    (desk, ann) = (signed_in("admin"), joined("ann"))
    for size in [3, 6, 1, 5, 2, 4] {
      reply(ann, listed(desk, "/{size}", "ann", "{size} GB"), :refer(person("ann")))
    }

    tab = desk.open_tab("/")
    expect tab.texts(css("#orphans .number")) == ["6 GB", "5 GB", "4 GB", "3 GB", "2 GB"]
    expect tab.is_visible("See all: 6 folders, 21 GB")
  })
}

test "the five largest are ready to delete, and the five latest answers are news, but no listing" {
  play(() => {
    (desk, ann) = (signed_in("admin"), joined("ann"))
    ids = List.filled_by(6, i => listed(desk, "/p/{i + 1}", "ann", "{i + 1} GB"))
    for number in [3, 6, 1, 5, 2, 4] {
      reply(ann, ids[number - 1], :release)
      wait(1m)
    }

    _ = listed(desk, "/p/new")
    tab = desk.open_tab("/")
    expect tab.texts(css("#to-delete .path")) == ["/p/6", "/p/5", "/p/4", "/p/3", "/p/2"]
    expect tab.is_visible("See all: 6 folders, 21 GB")
    expect tab.texts(css("#news .path")) == ["/p/4", "/p/2", "/p/5", "/p/1", "/p/6"]
  })
}
