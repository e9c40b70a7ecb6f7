// The person who is being asked about a folder answers.
import calls { Seen }
import server/backend { Tx }
import ../share/person { Person }
import ./access
import ./shown { Version }
import ./state { State }
import ./steps
import ./trail { Move, Note }

pub type Answer = keep | release | refer(Person)

table Answer.move(self) -> Move {
  :keep             => :keep
  :release          => :release
  :refer(colleague) => :refer(colleague)
}

export mutation give(
  edit db: State,
  edit tx: Tx,
  seen: Seen<Version>,
  answer: Answer,
  note: Note = "",
) {
  spec version = seen.value
  spec me = (old db).accounts.row(old tx.user_id)?.email

  // What's saved is the answer that was sent. This doesn't call `move`, which could be wrong.
  claim if succeeds {
    match answer {
      :keep => steps.is_recorded(old db, db, old tx, version, :keep, note)
      :release => steps.is_recorded(old db, db, old tx, version, :release, note)
      :refer(colleague) => steps.is_recorded(old db, db, old tx, version, :refer(colleague), note)
    }
  }

  // Nobody's folder is up for deletion unless they said that it can go, and a keeper's is claimed.
  claim if succeeds {
    status = db.folder(version.id)?.trail.status()
    (status == :released) == (answer is :release) and (status == :claimed) == (answer is :keep)
  }

  // The person being asked is never refused, unless the folder has changed since they saw it.
  claim succeeds
    == ((old db).folder(version.id) is some(was)
      and was.trail.asked() == me
      and version.describes(was))

  // A stranger can't tell that the folder is listed.
  claim if not access.is_readable(old db, old tx.user_id, old tx.role, seen.value.id) {
    fails calls.CallError(refused) and identical(refused, access.unknown_folder())
  }

  steps.add(edit db, edit tx, seen, answer.move(), note)
}

export mutation take_back(edit db: State, edit tx: Tx, seen: Seen<Version>, note: Note = "") {
  claim if succeeds {
    steps.is_recorded(old db, db, old tx, seen.value, :take_back, note)
  }

  // Whoever kept or released a folder can take that back, five times.
  spec me = (old db).accounts.row(old tx.user_id)?.email
  claim succeeds
    == ((old db).folder(seen.value.id) is some(was)
      and seen.value.describes(was)
      and was.trail.standing() is :claimed(giver) | :released(giver)
      and giver.email == me
      and was.trail.take_backs_by(giver.email) < 5)

  // A stranger can't tell that the folder is listed.
  claim if not access.is_readable(old db, old tx.user_id, old tx.role, seen.value.id) {
    fails calls.CallError(refused) and identical(refused, access.unknown_folder())
  }

  steps.add(edit db, edit tx, seen, :take_back, note)
}
