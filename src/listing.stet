// The help desk puts folders on the list.
import calls
import time
import server/backend { Staff, Tx }
import ../share/folder_path { FolderPath }
import ../share/space { Space }
import ./folder { Description, Folder }
import ./state { State }

// What helps someone to recognize a folder, apart from its path.
pub data Details { size: Space, description: Description = "", last_used: time.Date? = none }

pub data NewFolder { path: FolderPath, details: Details }

// Returns the folder's id.
export mutation add(_: Staff, edit db: State, edit tx: Tx, new: NewFolder) -> Text {
  NewFolder { path, details: Details { size, description, last_used } } = new
  if db.folders.find(it => it.path, path.spelling) is not none {
    fail calls.invalid("{path} is already listed.", field: "path")
  }

  id = tx.new_id()
  db.save_folder(id, Folder { path, megabytes: size.megabytes, description, last_used })
  id
}
