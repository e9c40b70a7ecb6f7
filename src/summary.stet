// A folder as one row of a table or a list.
import fields
import ../share/status { Status }
import ./access
import ./access { Viewer }
import ./folder { Folder }
import ./outline { Outline }
import ./state { State }

pub data Summary {
  key id: Text,
  path: Text,
  description: Text,
  megabytes: Int,
  status: Status,
  is_deleted: Bool,
  names: List<Text>,  // Those who have been named, in order. An orphan's last name is a repeat.
  skipped: Int,       // How many more were named after the first, if there are too many to show.
  moved_at: Moment,   // When the latest step was taken.
}

// Referrals can go on without end, and a list may have thousands of rows.
const most_names = 20

pub Summary is fields.Fields

pub fn Summary.new(id: Str, saved: Folder) -> Summary {
  claim result.id == id and result.path == saved.path.spelling
  claim result.megabytes == saved.megabytes and result.status == saved.trail.status()
  claim result.names.size <= 20

  var names = saved.trail.named().map(person => person.name)
  skipped = max(0, names.size - most_names)
  if skipped > 0 { names.remove_range(1, 1 + skipped) }
  Summary {
    id,
    path: "{saved.path}",
    description: saved.description,
    megabytes: saved.megabytes,
    status: saved.trail.status(),
    is_deleted: saved.trail.standing() is :deleted,
    names,
    skipped,
    moved_at: saved.trail.latest().at,
  }
}

pub fn of_each(db: State, viewer: Viewer, folders: [Outline]) -> List<Summary> {
  folders.map(it => access.look_at(db, viewer, it.id, saved => Summary(it.id, saved)))
}

// A folder as one of those that someone has chosen for a batch. Each kind of row that can be
// chosen has a `pick_of`. The page's lists have their own, since they can't call the server's code.
pub data Pick { id: Text, path: Text, megabytes: Int }

pub fn pick_of(folder: Outline) -> Pick {
  Pick { id: folder.id, path: "{folder.path}", megabytes: folder.megabytes }
}
