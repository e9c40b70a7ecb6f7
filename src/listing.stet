// The help desk puts folders on the list, corrects them and takes them off.
import calls { Edit, Seen }
import server/backend { Staff, Tx }
import ../share/folder_path { FolderPath }
import ../share/person { Person }
import ./access
import ./access { Viewer }
import ./folder { Folder }
import ./mailbox
import ./question_mail
import ./roles { Role }
import ./shown { Details, Version }
import ./state { State }
import ./trail { Correction, Move, Step, Trail }

pub data NewFolder { path: FolderPath, details: Details, last_user: Person }

// Returns the folder's id.
export mutation add(_: Staff, edit db: State, edit tx: Tx, new: NewFolder) -> Text {
  // It's refused just when its space is already counted, or the caller names themselves.
  claim if old tx.role >= Role.staff.rank() {
    succeeds
      == ((old db).has_room_for(new.path)
        and (old db).accounts.row(old tx.user_id) is some(caller)
        and not mailbox.is_same(caller.email, new.last_user.email))
  }

  claim if succeeds {
    is_listed_as(db, result, new) and db.folders.differs_only_at((old db).folders, result)
  }

  list(edit db, edit tx, new)
}

export mutation correct(
  _: Staff,
  edit db: State,
  edit tx: Tx,
  id: Text,
  change: Edit<Details>,
) -> Details {
  // A correction gives just this folder the details that it returns.
  claim if succeeds {
    (old db).folder(id) is some(was)
      and db.folder(id) is some(now)
      and Folder { ..now, trail: was.trail } == Folder {
        ..was,
        megabytes: result.size.megabytes,
        description: result.description,
        last_used: result.last_used,
      }
      and db.folders.differs_only_at((old db).folders, id)
  }

  // If that changes a released folder, whoever released it is asked again. No other trail changes.
  claim if succeeds and (old db).folder(id) is some(was) and db.folder(id) is some(now) {
    if was.trail.standing() is :released(releaser) and Folder { ..now, trail: was.trail } != was {
      step = now.trail.latest()
      now.trail.standing() == :waiting(releaser)
        and step.move is :correct(_)
        and step.at == old tx.now
    } else {
      now.trail == was.trail
    }
  }

  details = change.over(Details(access.find_for(db, tx, id, :correct)))
  set_details(edit db, edit tx, id, details)
  details
}

// Saves a correction, whether it was typed or imported.
pub fn set_details(edit db: State, edit tx: Tx, id: Str, details: Details) {
  claim if succeeds and (old db).folder(id) is some(was) and db.folder(id) is some(now) {
    now.trail == was.trail
      or (now.trail.latest().move is :correct(correction)
        and (correction.before, correction.after) == (was.details(), now.details()))
  }

  saved = access.find_for(db, tx, id, :correct)
  Details { size, description, last_used } = details
  var corrected = Folder { ..saved, megabytes: size.megabytes, description, last_used }
  (before, after) = (saved.details(), corrected.details())
  if after == before { return }

  if saved.trail.standing() is :released(releaser) {
    move = Move.correct(Correction { releaser, before, after })
    corrected.trail = saved.trail.then(Step { by: access.author(db, tx).person, at: tx.now, move })
    question_mail.schedule(edit db, tx, releaser.email)
  }

  db.save_folder(id, corrected)
}

// For a folder that was listed by mistake.
export mutation remove(_: Staff, edit db: State, edit tx: Tx, seen: Seen<Version>) {
  // Just the folder that was seen is taken off.
  claim if succeeds {
    (old db).folder(seen.value.id) is some(was)
      and seen.value.describes(was)
      and db.folder(seen.value.id) is none
      and db.folders.differs_only_at((old db).folders, seen.value.id)
  }

  id = seen.value.id
  saved = access.find_for(db, tx, id, :remove)
  seen.check_unchanged(Version(id, saved))
  db.remove_folder(id)
}

pub const self_naming_refusal = "You can't name yourself, so a colleague has to list this folder."

// Says why a folder at this path would be counted twice, if it would.
pub fn clash(db: State, viewer: Viewer, path: FolderPath) -> Text? {
  match try db.overlap(path) {
    :same(_) => "{path} is already listed."
    :inside(id) => "{path} is inside {access.find(db, viewer, id).path}, which is already listed."
    :contains(id) => "{path} contains {access.find(db, viewer, id).path}, which is already listed."
  }
}

// Saves a folder, with the question to its last known user, and returns its id.
pub fn list(edit db: State, edit tx: Tx, new: NewFolder) -> Text {
  claim if succeeds {
    is_listed_as(db, result, new) and (old db).has_room_for(new.path)
  }

  claim if succeeds {
    db.only_adds_to(old db, old tx.user_id) and db.folders.differs_only_at((old db).folders, result)
  }

  author = access.author(db, tx)
  if clash(db, author, new.path) is some(reason) { fail calls.invalid(reason, field: "path") }
  if not access.may_name(author, new.last_user) {
    fail calls.invalid(self_naming_refusal, field: "last_user.email")
  }

  id = tx.new_id()
  db.add_folder(id, new.asked_by(author.person, tx.now))
  question_mail.schedule(edit db, tx, new.last_user.email)
  id
}

pub fn NewFolder.asked_by(self, staff: Person, now: Moment) -> Folder {
  Details { size, description, last_used } = @details
  trail = Trail { steps: [Step { by: staff, at: now, move: :ask(@last_user) }] }
  Folder { path: @path, megabytes: size.megabytes, description, last_used, trail }
}

// Whether the folder has the path and the details that were sent, and waits on its last known user.
pub spec fn is_listed_as(db: State, id: Str, new: NewFolder) -> Bool {
  saved = db.folder(id) else return false
  (saved.path, saved.megabytes) == (new.path, new.details.size.megabytes)
    and (saved.description, saved.last_used) == (new.details.description, new.details.last_used)
    and saved.trail.standing() == :waiting(new.last_user)
}
