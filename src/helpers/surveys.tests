// Small surveys that several files' scenes start from.
import server/scenarios { TestClient, wait }
import ../account { joined, signed_in }
import ../people { set_account_disabled }
import ./requests { correct, record_as_deleted, listed, reply, take_back }
import ./values { details, person }

pub data Sample { desk: TestClient, ann: TestClient, bo: TestClient }

// For the tests of totals and tables. No two sets of its folders have the same size.
// | Folder   | Size   | Trail         | Status               |
// | /kept    | 1 GB   | ann, bo       | claimed              |
// | /gone    | 2 GB   | ann           | released and deleted |
// | /free    | 4 GB   | bo            | released             |
// | /lost    | 8 GB   | ann, bo, ann  | orphaned             |
// | /silent  | 16 GB  | cy            | waiting              |
// | /passed  | 32 GB  | ann, cy       | waiting              |
// | /fresh   | 64 GB  | ann           | waiting              |
pub fn sample_survey() -> Sample {
  (desk, ann, bo) = (signed_in("admin"), joined("ann"), joined("bo"))
  _ = listed(desk, "/silent", "cy", "16 GB")
  wait(48h)

  kept = listed(desk, "/kept", "ann", "1 GB")
  reply(ann, kept, :refer(person("bo")))
  reply(bo, kept, :keep)

  gone = listed(desk, "/gone", "ann", "2 GB")
  reply(ann, gone, :release)
  record_as_deleted(desk, gone)
  reply(bo, listed(desk, "/free", "bo", "4 GB"), :release)

  lost = listed(desk, "/lost", "ann", "8 GB")
  reply(ann, lost, :refer(person("bo")))
  reply(bo, lost, :refer(person("ann")))

  reply(ann, listed(desk, "/passed", "ann", "32 GB"), :refer(person("cy")))
  _ = listed(desk, "/fresh", "ann", "64 GB")
  Sample { desk, ann, bo }
}

// Bo's account is disabled. Returns the ids in this order.
// | Folder | Size  | Status         |
// | /p/a   | 1 TB  | waiting on bo  |
// | /p/b   | 2 TB  | claimed by bo  |
// | /p/c   | 4 TB  | claimed by ann |
// | /p/d   | 8 TB  | waiting on cy  |
// | /p/e   | 16 TB | orphaned       |
pub fn left_by_bo(desk: TestClient) -> List<Text> {
  (ann, bo) = (joined("ann"), joined("bo"))
  ids: List<Text> = [
    listed(desk, "/p/a", "bo", "1 TB"),
    listed(desk, "/p/b", "bo", "2 TB"),
    listed(desk, "/p/c", "ann", "4 TB"),
    listed(desk, "/p/d", "cy", "8 TB"),
    listed(desk, "/p/e", "ann", "16 TB"),
  ]

  reply(bo, ids[1], :keep)
  reply(ann, ids[2], :keep)
  reply(ann, ids[4], :refer(person("ann")))
  set_account_disabled(desk, "bo", true)
  ids
}

// Ann has released all three. She has no take-backs left on /p/b, and /p/c is recorded as deleted.
pub fn released_by_ann(desk: TestClient, ann: TestClient) -> List<Text> {
  ids = ["/p/a", "/p/b", "/p/c"].map(path => listed(desk, path))
  for id in ids { reply(ann, id, :release) }
  for _ in 0..5 {
    take_back(ann, ids[1])
    reply(ann, ids[1], :release)
  }

  record_as_deleted(desk, ids[2])
  ids
}

// Only /p/a has a last-used date, which is 2021-06-30. Returns the ids in this order.
// | Folder | Size | Status         |
// | /p/a   | 1 TB | waiting on ann |
// | /p/b   | 2 TB | claimed by bo  |
// | /p/c   | 4 TB | orphaned       |
// | /p/d   | 8 TB | waiting on cy  |
pub fn four_folders(desk: TestClient) -> List<Text> {
  ids: List<Text> = [
    listed(desk, "/p/a", "ann", "1 TB"),
    listed(desk, "/p/b", "bo", "2 TB"),
    listed(desk, "/p/c", "bo", "4 TB"),
    listed(desk, "/p/d", "cy", "8 TB"),
  ]

  correct(desk, ids[0], details("1 TB", last_used: "2021-06-30"))
  bo = joined("bo")
  reply(bo, ids[1], :keep)
  reply(bo, ids[2], :refer(person("bo")))
  ids
}

// Of those four, this grows /p/a, shrinks /p/b, leaves /p/c as it is and doesn't have /p/d.
pub const new_scan = "path,size\n/p/a/,1.5 TB\n/p/b,500 GB\n/p/c,4000 GB"

// For a survey that has /p/a.
pub const update_and_listing = "path,size,email\n/p/a,2 TB,\n/p/new,1 GB,bo@example.com"
