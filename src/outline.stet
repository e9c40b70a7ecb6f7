// A folder without its trail. Trails grow without end, and a request can't hold thousands of them,
// so whatever covers many folders works from these, and reads any trail that it needs by itself.
import email { Email }
import ../share/folder_path { FolderPath }
import ../share/space { Megabytes }
import ./folder { Folder }
import ./trail { Standing }

pub data Outline {
  id: Text,
  path: FolderPath,
  megabytes: Megabytes,
  standing: Standing,
  step_count: Int,
  moved_at: Moment,  // When the latest step was taken.
  referrer: Email?,  // Whoever took that step, if it's a referral.
}

pub fn Outline.new(id: Str, saved: Folder) -> Outline {
  // The claims on lists and totals rest on this.
  claim (result.id, result.path, result.megabytes) == (id, saved.path, saved.megabytes)
  claim result.standing == saved.trail.standing()

  latest = saved.trail.latest()
  Outline {
    id,
    path: saved.path,
    megabytes: saved.megabytes,
    standing: saved.trail.standing(),
    step_count: saved.trail.steps.size,
    moved_at: latest.at,
    referrer: if latest.move is :refer(_) { latest.by.email } else { none },
  }
}
