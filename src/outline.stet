// A folder without its trail. Trails grow without end, and a request can't hold thousands of them,
// so whatever covers many folders works from these, and reads any trail that it needs by itself.
import email { Email }
import ../share/folder_path { FolderPath }
import ../share/space { Megabytes }
import ./folder { Folder }
import ./trail { Standing }

pub data Outline {
  id: Text,
  path: FolderPath,
  megabytes: Megabytes,
  standing: Standing,
  step_count: Int,
  moved_at: Moment,  // When the latest step was taken.
  referrer: Email?,  // Whoever took that step, if it's a referral.
}

pub fn Outline.new(id: Str, saved: Folder) -> Outline {
  // The claims on lists and totals rest on this.
  claim (result.id, result.path, result.megabytes) == (id, saved.path, saved.megabytes)
  claim result.standing == saved.trail.standing()

  latest = saved.trail.latest()
  Outline {
    id,
    path: saved.path,
    megabytes: saved.megabytes,
    standing: saved.trail.standing(),
    step_count: saved.trail.steps.size,
    moved_at: latest.at,
    referrer: if latest.move is :refer(_) { latest.by.email } else { none },
  }
}

// For claims: whether these have the sizes and the standings of those folders, in order.
pub spec fn are_of(outlines: [Outline], folders: [Folder]) -> Bool {
  outlines.size == folders.size and every i in 0..folders.size {
    outlines[i].megabytes == folders[i].megabytes
      and outlines[i].standing == folders[i].trail.standing()
  }
}

// So they come to the same counts and sizes.
pub proof fn add_up_alike(outlines: [Outline], folders: [Folder], is_wanted: fn(Standing) -> Bool) {
  require are_of(outlines, folders)
  claim outlines.count(it => is_wanted(it.standing))
    == folders.count(saved => is_wanted(saved.trail.standing()))
  claim outlines.sum(it => if is_wanted(it.standing) { it.megabytes } else { 0 })
    == folders.sum(saved => if is_wanted(saved.trail.standing()) { saved.megabytes } else { 0 })

  if folders.size > 0 { add_up_alike(outlines[1..], folders[1..], is_wanted) }
}
