import test_tabs { css }
import server/scenarios { TestClient }
import ./account { joined, signed_in }
import ./listing { listed }
import ./main { play }
import ./sample { sample_survey }

with scenarios, test_tabs

fn offered(typist: TestClient, typed: Str) -> List<Text> {
  typist.send(Server.suggestions.people(typed)).map(person => person.name).sorted()
}

test "someone is offered only the other people on trails that they may read" {
  play(() => {
    sample = sample_survey()
    expect offered(sample.desk, "example") == ["ann", "bo", "cy"]
    expect offered(sample.desk, "CY") == ["cy"]
    expect offered(sample.bo, "example") == ["ann"]
    expect offered(joined("mal"), "example").is_empty()
  })
}

test "at most six people are offered" {
  play(() => {
    desk = signed_in("admin")
    for number in 1..=7 { _ = listed(desk, "/{number}", "user{number}") }
    expect offered(desk, "user").size == 6 and offered(desk, "user7") == ["user7"]
  })
}

test "picking a colleague fills in their address" {
  play(() => {
    tab = sample_survey().ann.open_tab("/")
    tab.click("Ask someone else")
    tab.type("Their name", "b")
    tab.click(css("[role=option]"))
    expect tab.value("Their name") == "bo" and tab.value("Their email") == "bo@example.com"
    tab.click("Pass the question on")
    expect tab.is_visible("Thank you. We're now asking bo.")
  })
}
