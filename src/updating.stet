// What a line of an import does to a folder that's already listed.
import codec
import fields
import json { Json }
import sha256
import time
import server/backend { Tx }
import ../share/space { Space }
import ./folder { Folder }
import ./listing
import ./sheet { Scan }
import ./shown { Details, Version }
import ./state { State }
import ./trail { Correction }

// All that an import can change about a listed folder.
pub data Figures { size: Space, last_used: time.Date? }

pub Figures is fields.Fields
pub Figures is Json

pub spec fn Figures.are_of(self, saved: Folder) -> Bool {
  (@size.megabytes, @last_used) == (saved.megabytes, saved.last_used)
}

// `seen` is the folder before the update.
pub data Update { seen: Version, after: Figures }

pub Update is Json

pub fn Update.new(id: Str, saved: Folder, scan: Scan) -> Update {
  // It takes the line's size, and its date if it has one, so no folder's date is ever erased.
  claim result.after.size == scan.size
  claim result.after.last_used == scan.last_used
    or (scan.last_used is none and result.after.last_used == saved.last_used)
  claim saved.last_used is none or result.after.last_used is not none

  last_used = if scan.last_used is none { saved.last_used } else { scan.last_used }
  Update { seen: Version(id, saved), after: Figures { size: scan.size, last_used } }
}

pub fn Update.before(self) -> Figures {
  Figures { size: @seen.details.size, last_used: @seen.details.last_used }
}

fn Update.new_details(self) -> Details {
  Details { ..@seen.details, size: @after.size, last_used: @after.last_used }
}

// The page sends this back in place of the updates, which wouldn't fit in a request beside the
// largest sheet. It's empty if there are none.
pub fn fingerprint(updates: List<Update>) -> Text {
  if updates.is_empty() { "" } else { codec.hex(sha256.sha256(json.encode(updates))) }
}

pub fn save_all(edit db: State, edit tx: Tx, updates: [Update]) {
  proved require updates.all_distinct(update => update.seen.id)
  proved require every update in updates { update.is_about(db) }
  claim db.accounts == (old db).accounts
  claim if succeeds {
    (every update in updates { update.is_saved(old db, db, old tx.user_id) }) and every id: Text {
      db.folders.row(id) == (old db).folders.row(id)
        or any update in updates { update.seen.id == id }
    }
  }

  for done, update in updates {
    invariant db.accounts == (old db).accounts
    invariant every i in 0..done { updates[i].is_saved(old db, db, tx.user_id) }
    invariant every id: Text {
      db.folders.row(id) == (old db).folders.row(id)
        or any i in 0..done { updates[i].seen.id == id }
    }

    listing.set_details(edit db, edit tx, update.seen.id, update.new_details())
  }
}

// Whether the folder is as it was seen, and this would change it.
pub spec fn Update.is_about(self, db: State) -> Bool {
  db.folder(@seen.id) is some(saved) and @seen.describes(saved) and not @after.are_of(saved)
}

// Whether the folder that was seen has the new size and date, and is otherwise as it was, except
// that a release is undone by a correction in this user's name.
pub spec fn Update.is_saved(self, before: State, after: State, user_id: Str) -> Bool {
  (some(was), some(now)) = (before.folder(@seen.id), after.folder(@seen.id)) else return false
  step = now.trail.latest()
  @seen.describes(was)
    and Folder { ..now, trail: was.trail }
      == Folder { ..was, megabytes: @after.size.megabytes, last_used: @after.last_used }
    and match was.trail.standing() {
      :deleted => false
      :released(releaser) => now.trail.steps == was.trail.steps + [step]
        and step.move
          == :correct(Correction { releaser, before: was.details(), after: now.details() })
        and step.by.email == before.accounts.row(user_id)?.email
      :waiting(_) | :claimed(_) | :orphaned => now.trail == was.trail
    }
}
