// Every step after a trail's first is added here.
import calls { Seen }
import server/backend { Tx }
import ./access
import ./question_mail
import ./shown { Version }
import ./state { State }
import ./trail { Move, Note, Step }

// `seen` comes from the browser, so it's only compared. The saved folder says what's allowed.
pub fn add(edit db: State, edit tx: Tx, seen: Seen<Version>, move: Move, note: Note) {
  (viewer, id) = (access.author(db, tx), seen.value.id)
  var saved = access.find(db, viewer, id)
  access.permit_move(viewer, saved.trail, move)
  seen.check_unchanged(Version(id, saved))

  saved.trail = saved.trail.then(Step { by: viewer.person, at: tx.now, move, note })
  if move is not :take_back and saved.trail.asked() is some(next) {
    question_mail.schedule(edit db, tx, next)
  }

  db.save_folder(id, saved)
}
