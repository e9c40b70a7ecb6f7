// The help desk puts folders on the list.
import calls
import server/backend { Staff, Tx }
import ../share/folder_path { FolderPath }
import ../share/person { Person }
import ./access
import ./folder { Folder }
import ./shown { Details }
import ./state { State }
import ./trail { Step, Trail }

pub data NewFolder { path: FolderPath, details: Details, last_user: Person }

// Lists a folder and asks its last known user about it. Returns the folder's id.
export mutation add(_: Staff, edit db: State, edit tx: Tx, new: NewFolder) -> Text {
  NewFolder { path, details: Details { size, description, last_used }, last_user } = new
  if db.folders.find(it => it.path, path.spelling) is not none {
    fail calls.invalid("{path} is already listed.", field: "path")
  }

  by = access.author(db, tx).person
  trail = Trail { steps: [Step { by, at: tx.now, move: :ask(last_user) }] }
  id = tx.new_id()
  db.add_folder(id, Folder { path, megabytes: size.megabytes, description, last_used, trail })
  id
}
