import test_tabs
import server/scenarios { TestClient }
import ../share/space { Space }
import ./account { joined, signed_in }
import ./main { play }
import ./trail { person }

with scenarios

pub fn new_folder(path: Str, last_user: Str = "ann", size: Str = "1 TB") -> NewFolder {
  NewFolder {
    path: FolderPath.read(path) else panic("not a path"),
    details: Details { size: Space.read(size) else panic("not a size") },
    last_user: person(last_user),
  }
}

// Lists a folder, and returns its id.
pub fn listed(desk: TestClient, path: Str, last_user: Str = "ann", size: Str = "1 TB") -> Text {
  desk.send(Server.listing.add(new_folder(path, last_user, size)))
}

test "only staff can list a folder" {
  play(() => {
    adding = Server.listing.add(new_folder("/projects/ocean"))
    expect joined("ann").send(adding) fails e and e.kind is :forbidden
    _ = signed_in("admin").send(adding)
  })
}

test "the form explains a bad path, a bad size and a folder that's already listed" with test_tabs {
  play(() => {
    desk = signed_in("admin")
    _ = listed(desk, "/projects/ocean")
    tab = desk.open_tab("/new-folder")
    tab.type("Path", "ocean")
    tab.type("Size", "820")
    tab.type("Their name", "Ann")
    tab.type("Their email", "ann@example.com")
    tab.click("List it and ask")
    expect tab.screen().contains("be a full path, such as /projects/ocean")
    expect tab.screen().contains("be a size with its unit")

    tab.type("Path", "/projects/ocean/")
    tab.type("Size", "820 GB")
    tab.click("List it and ask")
    expect tab.is_visible("/projects/ocean is already listed.")
  })
}
