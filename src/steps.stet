// Every step is added here, apart from a trail's first and a correction, which listing.stet adds.
import calls { Seen }
import email { Email }
import server/backend { Tx }
import server/members { Members }
import ./access
import ./folder { Folder }
import ./leavers
import ./mailbox
import ./question_mail
import ./roles { Role }
import ./shown { Version }
import ./state { State }
import ./trail { Move, Note, Step, Trail }

// `seen` comes from the browser, so it's only compared. The saved folder says what's allowed.
pub fn add(edit db: State, edit tx: Tx, seen: Seen<Version>, move: Move, note: Note) {
  claim if succeeds { is_recorded(old db, db, old tx, seen.value, move, note) }

  // A step is accepted on the same terms, whether it comes alone or in a batch.
  claim if move is not :correct(_) { succeeds == is_acceptable(old db, old tx, seen.value, move) }

  (viewer, id) = (access.author(db, tx), seen.value.id)
  var saved = access.find(db, viewer, id)
  is_keeper_disabled = leavers.is_keeper_disabled(tx.members, saved.trail.standing())
  access.permit_move(viewer, saved.trail, is_keeper_disabled, move)
  seen.check_unchanged(Version(id, saved))

  saved.trail = saved.trail.then(Step { by: viewer.person, at: tx.now, move, note })
  if move is not :take_back and saved.trail.asked() is some(next) {
    question_mail.schedule(edit db, tx, next)
  }

  db.save_folder(id, saved)
}

// Whether the folder is as it was seen, and the caller may add this step to it.
pub spec fn is_acceptable(db: State, tx: Tx, seen: Version, move: Move) -> Bool {
  (some(saved), some(caller)) = (db.folder(seen.id), db.accounts.row(tx.user_id)) else return false
  seen.describes(saved)
    and is_allowed(caller.email, tx.role >= Role.staff.rank(), tx.members, saved.trail, move)
}

// Whether NOTES.md lets this person add this step. It's worded apart from access.stet.
pub spec fn is_allowed(
  me: Email,
  is_staff: Bool,
  everyone: Members,
  trail: Trail,
  move: Move,
) -> Bool {
  match (move, trail.standing()) {
    (:keep | :release | :refer(_), :waiting(asked)) => asked.email == me
    (:take_back, :claimed(giver) | :released(giver)) =>
      giver.email == me and trail.take_backs_by(me) < 5
    (:ask(lead), standing) => is_staff and not mailbox.is_same(me, lead.email) and match standing {
      :waiting(asked) => lead.email != asked.email
      :claimed(keeper) => lead.email != keeper.email and leavers.is_disabled(everyone, keeper)
      :orphaned | :released(_) => true
      :deleted => false
    }
    (:delete, :released(_)) => is_staff
    else => false
  }
}

// Whether the folder that was seen has gained just this step, in the caller's name, and nothing
// else about any folder has changed.
pub spec fn is_recorded(
  before: State,
  after: State,
  tx: Tx,
  seen: Version,
  move: Move,
  note: Note,
) -> Bool {
  has_gained(before, after, tx, seen, move, note)
    and after.folders.differs_only_at(before.folders, seen.id)
}

// The same, whatever has become of the other folders.
pub spec fn has_gained(
  before: State,
  after: State,
  tx: Tx,
  seen: Version,
  move: Move,
  note: Note,
) -> Bool {
  (some(was), some(now)) = (before.folder(seen.id), after.folder(seen.id)) else return false
  step = now.trail.latest()
  seen.describes(was)
    and now.trail.steps == was.trail.steps + [step]
    and (step.move, step.note, step.at) == (move, note, tx.now)
    and step.by.email == before.accounts.row(tx.user_id)?.email
    and Folder { ..now, trail: was.trail } == was
}
