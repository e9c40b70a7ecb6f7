// A small survey for the tests of totals and tables. No two sets of its folders have the same size.
import server/scenarios { TestClient, wait }
import ./account { joined, signed_in }
import ./answers { reply }
import ./desk { delete }
import ./listing { listed }
import ./trail { person }

pub data Sample { desk: TestClient, ann: TestClient, bo: TestClient }

// | Folder   | Size   | Trail         | Status               |
// | /kept    | 1 GB   | ann, bo       | claimed              |
// | /gone    | 2 GB   | ann           | released and deleted |
// | /free    | 4 GB   | bo            | released             |
// | /lost    | 8 GB   | ann, bo, ann  | orphaned             |
// | /silent  | 16 GB  | cy            | waiting              |
// | /passed  | 32 GB  | ann, cy       | waiting              |
// | /fresh   | 64 GB  | ann           | waiting              |
pub fn sample_survey() -> Sample {
  (desk, ann, bo) = (signed_in("admin"), joined("ann"), joined("bo"))
  _ = listed(desk, "/silent", "cy", "16 GB")
  wait(48h)

  kept = listed(desk, "/kept", "ann", "1 GB")
  reply(ann, kept, :refer(person("bo")))
  reply(bo, kept, :keep)

  gone = listed(desk, "/gone", "ann", "2 GB")
  reply(ann, gone, :release)
  delete(desk, gone)
  reply(bo, listed(desk, "/free", "bo", "4 GB"), :release)

  lost = listed(desk, "/lost", "ann", "8 GB")
  reply(ann, lost, :refer(person("bo")))
  reply(bo, lost, :refer(person("ann")))

  reply(ann, listed(desk, "/passed", "ann", "32 GB"), :refer(person("cy")))
  _ = listed(desk, "/fresh", "ann", "64 GB")
  Sample { desk, ann, bo }
}
