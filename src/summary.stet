// A folder as one row of a table or a list.
import fields
import ../share/status { Status }
import ./folder { Folder }

pub data Summary {
  key id: Text,
  path: Text,
  description: Text,
  megabytes: Int,
  status: Status,
  is_deleted: Bool,
  names: List<Text>,  // Everyone who has been named, in order. An orphan's last name is a repeat.
  moved_at: Moment,   // When the latest step was taken.
}

pub Summary is fields.Fields

pub fn Summary.new(id: Str, saved: Folder) -> Summary {
  claim result.id == id and result.path == saved.path.spelling
  claim result.megabytes == saved.megabytes and result.status == saved.trail.status()

  Summary {
    id,
    path: "{saved.path}",
    description: saved.description,
    megabytes: saved.megabytes,
    status: saved.trail.status(),
    is_deleted: saved.trail.standing() is :deleted,
    names: saved.trail.named().map(person => person.name),
    moved_at: saved.trail.latest().at,
  }
}

// A folder as one of those that someone has chosen for a batch.
pub data Pick { id: Text, path: Text, megabytes: Int }

pub fn Pick.new(id: Str, saved: Folder) -> Pick {
  Pick { id, path: "{saved.path}", megabytes: saved.megabytes }
}
