// Every step is added here, apart from a trail's first and a correction, which listing.stet adds.
import calls { Seen }
import server/backend { Tx }
import ./access
import ./folder { Folder }
import ./leavers
import ./question_mail
import ./shown { Version }
import ./state { State }
import ./trail { Move, Note, Step }

// `seen` comes from the browser, so it's only compared. The saved folder says what's allowed.
pub fn add(edit db: State, edit tx: Tx, seen: Seen<Version>, move: Move, note: Note) {
  claim if succeeds { is_recorded(old db, db, old tx, seen.value, move, note) }

  (viewer, id) = (access.author(db, tx), seen.value.id)
  var saved = access.find(db, viewer, id)
  access.permit_move(viewer, saved.trail, leavers.is_keeper_disabled(tx.members, saved.trail), move)
  seen.check_unchanged(Version(id, saved))

  saved.trail = saved.trail.then(Step { by: viewer.person, at: tx.now, move, note })
  if move is not :take_back and saved.trail.asked() is some(next) {
    question_mail.schedule(edit db, tx, next)
  }

  db.save_folder(id, saved)
}

// Whether the folder that was seen has gained just this step, in the caller's name, and nothing
// else about any folder has changed.
pub spec fn is_recorded(
  before: State,
  after: State,
  tx: Tx,
  seen: Version,
  move: Move,
  note: Note,
) -> Bool {
  (some(was), some(now)) = (before.folder(seen.id), after.folder(seen.id)) else return false
  step = now.trail.latest()
  seen.describes(was)
    and now.trail.steps == was.trail.steps + [step]
    and (step.move, step.note, step.at) == (move, note, tx.now)
    and step.by.email == before.accounts.row(tx.user_id)?.email
    and Folder { ..now, trail: was.trail } == was
    and after.folders.differs_only_at(before.folders, seen.id)
}
