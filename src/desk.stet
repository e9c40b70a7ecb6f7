// What the help desk adds to a trail. None of it is an answer.
import calls { Seen }
import server/backend { Staff, Tx }
import ../share/person { Person }
import ./shown { Version }
import ./state { State }
import ./steps
import ./trail { Note }

// Puts the question to a new lead, as when the folder is orphaned or the person has left.
export mutation ask(
  _: Staff,
  edit db: State,
  edit tx: Tx,
  seen: Seen<Version>,
  lead: Person,
  note: Note = "",
) {
  steps.add(edit db, edit tx, seen, :ask(lead), note)
}

export mutation record_deletion(
  _: Staff,
  edit db: State,
  edit tx: Tx,
  seen: Seen<Version>,
  note: Note = "",
) {
  steps.add(edit db, edit tx, seen, :delete, note)
}
