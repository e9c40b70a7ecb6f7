import json
import ./access { viewer_named }
import ./state { state_with }

test "a mail that an older build queued marks the folders that it names, by its address alone" {
  var db = state_with(["/p/a (old)", "/p/a"])
  queued = `{"keeper": "bo@example.com", "staff": "A", "lead": "B", "count": 1, "largest": ["/p/a (old) (1 TB)"]}`
  notice = json.decode<Overruling>(queued)
  expect folders_of(db, notice) == ["id of /p/a (old)"]

  record(edit db, notice, Moment.epoch())
  expect keepers_of(db, viewer_named("desk", true), "id of /p/a (old)").map(it => it.label)
    == ["bo@example.com"]
}
