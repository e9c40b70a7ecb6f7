// What someone is typing about one folder, while other folders change.
import test_tabs { BrowserTab, css, in_row }
import server/scenarios { TestClient, wait }
import ./account { joined, signed_in }
import ./folders
import ./listing { listed }
import ./main { play }
import ./trail { person }

with scenarios, test_tabs

// Lists /p/a for Ann, between larger and smaller folders, and returns all their ids with its first.
fn questions_for_ann(desk: TestClient, count: Int) -> List<Text> {
  others = List.filled_by(count - 1, n => listed(desk, "/other/{n}", size: "{2 * n + 2} GB"))
  [listed(desk, "/p/a", size: "9 GB")] + others
}

fn type_referral(tab: BrowserTab) {
  tab.type("Their name", "bo")
  tab.type("Their email", "bo@example.com")
  tab.type("Note", "His runs")
}

fn typed_referral(tab: BrowserTab) -> List<Text> {
  ["Their name", "Their email", "Note"].map(field => tab.value(field))
}

test "an eleventh question leaves a referral open, and the list comes once it's sent" {
  play(() => {
    desk = signed_in("admin")
    id = questions_for_ann(desk, 10)[0]
    tab = joined("ann").open_tab("/questions")
    tab.click(in_row("/p/a", "Ask someone else"))
    type_referral(tab)
    for n in 0..each(1, 2) { _ = listed(desk, "/new/{n}") }
    wait(15s)
    expect tab.count(css("dialog")) == 1
    expect typed_referral(tab) == ["bo", "bo@example.com", "His runs"]

    tab.click("Pass the question on")
    folder = desk.send(Server.folders.one(id))
    expect folder.standing == :waiting(person("bo")) and folder.steps[1].note == "His runs"
    expect (tab.count(css("article")), tab.count(css("tbody tr"))) is (10, 0) | (0, 11)
  })
}
