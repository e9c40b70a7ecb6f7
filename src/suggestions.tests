import test_tabs { css }
import extra/data_table { Query }
import server/scenarios { TestClient }
import ./account { joined, signed_in }
import ./catalog
import ./helpers/requests { listed }
import ./helpers/surveys { sample_survey }
import ./helpers/values { new_folder }
import ./listing { NewFolder }
import ./main { play }

with scenarios, test_tabs

fn offered(typist: TestClient, typed: Str) -> List<Text> {
  typist.send(Server.suggestions.people(typed)).map(person => person.name).sorted()
}

test "someone is offered only the other people on trails that they may read" {
  play(() => {
    sample = sample_survey()
    expect offered(sample.desk, "example") == ["ann", "bo", "cy"]
    expect offered(sample.desk, "CY") == ["cy"]
    expect offered(sample.bo, "example") == ["ann"]
    expect offered(joined("mal"), "example").is_empty()
  })
}

test "a name is found whatever its capitals and accents, here and in the staff's table" {
  play(() => {
    desk = signed_in("admin")
    jose = Person { ..new_folder("/ocean").last_user, name: "José Müller" }
    _ = desk.send(Server.listing.add(NewFolder { ..new_folder("/ocean"), last_user: jose }))
    typed = each("jose m", "JOSÉ", " müller ")
    expect offered(desk, typed) == ["José Müller"]
    expect desk.send(Server.catalog.search(Query { search: "OCÉAN {typed}" })).page.total == 1
    expect desk.send(Server.catalog.search(Query { search: "stars {typed}" })).page.total == 0
  })
}

test "at most six people are offered" {
  play(() => {
    desk = signed_in("admin")
    for number in 1..=7 { _ = listed(desk, "/{number}", "user{number}") }
    expect offered(desk, "user").size == 6 and offered(desk, "user7") == ["user7"]
  })
}

test "picking a colleague fills in their address" {
  play(() => {
    tab = sample_survey().ann.open_tab("/")
    tab.click("Ask someone else")
    tab.type("Their name", "b")
    tab.click(css("[role=option]"))
    expect tab.value("Their name") == "bo" and tab.value("Their email") == "bo@example.com"
    tab.click("Pass the question on")
    expect tab.is_visible("Thank you. We're now asking bo.")
  })
}
