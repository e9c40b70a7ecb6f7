// What the help desk adds to a trail. None of it is an answer.
import calls { Seen }
import server/backend { Staff, Tx }
import ../share/person { Person }
import ./access
import ./keeper_mail
import ./leavers
import ./mailbox
import ./outline { Outline }
import ./roles { Role }
import ./shown { Version }
import ./state { State }
import ./steps
import ./trail { Note }

// Puts the question to a new lead, as when the folder is orphaned or the person has left.
export mutation ask(
  _: Staff,
  edit db: State,
  edit tx: Tx,
  seen: Seen<Version>,
  lead: Person,
  note: Note = "",
) {
  claim if succeeds {
    steps.is_recorded(old db, db, old tx, seen.value, :ask(lead), note)
  }

  // Staff can ask anyone else about any folder that isn't deleted, unless it has a keeper whose
  // account isn't disabled.
  claim succeeds
    == (old tx.role >= Role.staff.rank()
      and (old db).folder(seen.value.id) is some(was)
      and seen.value.describes(was)
      and match was.trail.standing() {
        :waiting(asked) => lead.email != asked.email
        :claimed(keeper) =>
          lead.email != keeper.email and leavers.is_disabled(old tx.members, keeper)
        :orphaned | :released(_) => true
        :deleted => false
      }
      and (old db).accounts.row(old tx.user_id) is some(caller)
      and not mailbox.is_same(caller.email, lead.email))

  staff = access.author(db, tx)
  as_it_was = Outline(seen.value.id, access.find(db, staff, seen.value.id))
  steps.add(edit db, edit tx, seen, :ask(lead), note)
  keeper_mail.queue(edit tx, staff.person, lead, [as_it_was])
}

export mutation record_deletion(
  _: Staff,
  edit db: State,
  edit tx: Tx,
  seen: Seen<Version>,
  note: Note = "",
) {
  claim if succeeds {
    steps.is_recorded(old db, db, old tx, seen.value, :delete, note)
  }

  // Staff can record this of any released folder.
  claim succeeds
    == (old tx.role >= Role.staff.rank()
      and (old db).folder(seen.value.id) is some(was)
      and seen.value.describes(was)
      and was.trail.standing() is :released(_))

  steps.add(edit db, edit tx, seen, :delete, note)
}
