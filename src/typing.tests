// What someone is typing about one folder, while other folders change.
import test_tabs { BrowserTab, css, in_row }
import server/scenarios { TestClient, wait }
import ./account { joined, signed_in }
import ./folders
import ./helpers/requests { correct, listed, redirect, seen_by }
import ./helpers/screens { begin_batch }
import ./helpers/values { details, person }
import ./listing
import ./main { play }

with scenarios, test_tabs

// Lists /p/a for Ann, between larger and smaller folders, and returns all their ids with its first.
fn questions_for_ann(desk: TestClient, count: Int) -> List<Text> {
  others = List.filled_by(count - 1, n => listed(desk, "/other/{n}", size: "{2 * n + 2} GB"))
  [listed(desk, "/p/a", size: "9 GB")] + others
}

fn type_referral(tab: BrowserTab) {
  tab.type("Their name", "bo")
  tab.type("Their email", "bo@example.com")
  tab.type("Note", "His runs")
}

fn typed_referral(tab: BrowserTab) -> List<Text> {
  ["Their name", "Their email", "Note"].map(field => tab.value(field))
}

test "an eleventh question leaves a referral open, and the list comes once it's sent" {
  play(() => {
    desk = signed_in("admin")
    id = questions_for_ann(desk, 10)[0]
    tab = joined("ann").open_tab("/questions")
    tab.click(in_row("/p/a", "Ask someone else"))
    type_referral(tab)
    for n in 0..each(1, 2) { _ = listed(desk, "/new/{n}") }
    wait(15s)
    expect tab.count(css("dialog")) == 1
    expect typed_referral(tab) == ["bo", "bo@example.com", "His runs"]

    tab.click("Pass the question on")
    folder = desk.send(Server.folders.one(id))
    expect folder.standing == :waiting(person("bo")) and folder.steps[1].note == "His runs"
    expect (tab.count(css("article")), tab.count(css("tbody tr"))) is (10, 0) | (0, 11)
  })
}

type Elsewhere = one_arrives | many_arrive | one_is_removed | all_leave | all_grow | all_shrink

fn change_others(desk: TestClient, others: [Text], change: Elsewhere) {
  match change {
    :one_arrives => _ = listed(desk, "/new")
    :many_arrive => _ = List.filled_by(12, n => listed(desk, "/new/{n}"))
    :one_is_removed => desk.send(Server.listing.remove(seen_by(desk, others[0])))
    :all_leave => for id in others { redirect(desk, id, "cy") }
    :all_grow => for id in others { correct(desk, id, details("1 PB")) }
    :all_shrink => for id in others { correct(desk, id, details("1 MB")) }
  }
}

type Place = card | own_screen | batch_from_cards | batch_from_list

// Opens the dialog in which Ann keeps /p/a, and returns its button.
fn begin_keeping(tab: BrowserTab, id: Str, place: Place) -> Str {
  match place {
    :card => tab.click(in_row("/p/a", "Keep it"))
    :own_screen => {
      tab.visit("/folders/{id}")
      tab.click("Keep it")
    }
    :batch_from_cards | :batch_from_list => {
      tab.click("Choose /p/a")
      begin_batch(tab, "Keep it")
      return "Yes, keep 1 folder"
    }
  }

  "Yes, keep it"
}

test "no change to other folders takes away a note, or the focus from it" {
  set_time_limit(5m)
  play(() => {
    (desk, place) = (signed_in("admin"), each(Place.all))
    ids = questions_for_ann(desk, if place is :batch_from_list { 11 } else { 10 })
    tab = joined("ann").open_tab("/questions")
    submit = begin_keeping(tab, ids[0], place)
    tab.type("Note", "Still in use")
    change_others(desk, ids[1..], each(Elsewhere.all))
    wait(15s)

    // Measuring has this run in Chromium, where a dialog that's moved stops being modal.
    expect tab.count(css("dialog:modal")) == 1 and tab.bounding_box(css("dialog")).width > 0.0
    expect tab.value("Note") == "Still in use" and tab.is_focused("Note")
    tab.click(submit)
    expect desk.send(Server.folders.one(ids[0])).steps.map(it => it.note) == ["", "Still in use"]
  })
}

test "the list comes once a dialog is canceled, or its own folder has moved on" {
  play(() => {
    desk = signed_in("admin")
    id = questions_for_ann(desk, 10)[0]
    tab = joined("ann").open_tab("/questions")
    tab.click(in_row("/p/a", "It can go"))
    change_others(desk, [], :many_arrive)
    wait(15s)
    if each(true, false) {
      tab.click("Cancel")
    } else {
      for lead in ["cy", "ann"] {
        redirect(desk, id, lead)
        wait(15s)
      }
    }

    expect tab.count(css("tbody tr")) == 22 and tab.count(css("article, dialog")) == 0
  })
}
