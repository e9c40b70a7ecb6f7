// The help desk puts folders on the list, corrects them and takes them off.
import calls { Edit, Seen }
import server/backend { Staff, Tx }
import ../share/folder_path { FolderPath }
import ../share/person { Person }
import ./access
import ./access { Viewer }
import ./folder { Folder }
import ./question_mail
import ./shown { Details, Version }
import ./state { State }
import ./trail { Step, Trail }

pub data NewFolder { path: FolderPath, details: Details, last_user: Person }

// Returns the folder's id.
export mutation add(_: Staff, edit db: State, edit tx: Tx, new: NewFolder) -> Text {
  if clash(db, access.author(db, tx), new.path) is some(reason) {
    fail calls.invalid(reason, field: "path")
  }

  list(edit db, edit tx, new)
}

export mutation correct(
  _: Staff,
  edit db: State,
  edit tx: Tx,
  id: Text,
  change: Edit<Details>,
) -> Details {
  // A correction changes just this folder's details, to those that it returns.
  claim if succeeds {
    (old db).folder(id) is some(was)
      and db.folder(id) == Folder {
        ..was,
        megabytes: result.size.megabytes,
        description: result.description,
        last_used: result.last_used,
      }
      and db.folders.differs_only_at((old db).folders, id)
  }

  saved = access.find_for(db, access.author(db, tx), id, :correct)
  Details { size, description, last_used } = change.over(Details(saved))
  corrected = Folder { ..saved, megabytes: size.megabytes, description, last_used }
  db.save_folder(id, corrected)
  Details(corrected)
}

// For a folder that was listed by mistake.
export mutation remove(_: Staff, edit db: State, edit tx: Tx, seen: Seen<Version>) {
  id = seen.value.id
  saved = access.find_for(db, access.author(db, tx), id, :remove)
  seen.check_unchanged(Version(id, saved))
  db.remove_folder(id)
}

// Says why a folder at this path would be counted twice, if it would.
pub fn clash(db: State, viewer: Viewer, path: FolderPath) -> Text? {
  if db.folder_at(path.spelling) is not none { return "{path} is already listed." }
  if db.folder_around(path) is some(id) {
    return "{path} is inside {access.find(db, viewer, id).path}, which is already listed."
  }

  within = access.find(db, viewer, try db.folder_within(path))
  "{path} contains {within.path}, which is already listed."
}

// Saves a folder, with the question to its last known user, and returns its id.
pub fn list(edit db: State, edit tx: Tx, new: NewFolder) -> Text {
  NewFolder { path, details: Details { size, description, last_used }, last_user } = new
  question = Step { by: access.author(db, tx).person, at: tx.now, move: :ask(last_user) }
  trail = Trail { steps: [question] }
  id = tx.new_id()
  db.add_folder(id, Folder { path, megabytes: size.megabytes, description, last_used, trail })
  question_mail.schedule(edit db, tx, last_user.email)
  id
}
