// The person who is being asked about a folder answers.
import calls { Seen }
import server/backend { Tx }
import ../share/person { Person }
import ./shown { Version }
import ./state { State }
import ./steps
import ./trail { Move, Note }

pub type Answer = keep | release | refer(Person)

table Answer.move(self) -> Move {
  :keep             => :keep
  :release          => :release
  :refer(colleague) => :refer(colleague)
}

export mutation give(
  edit db: State,
  edit tx: Tx,
  seen: Seen<Version>,
  answer: Answer,
  note: Note = "",
) {
  steps.add(edit db, edit tx, seen, answer.move(), note)
}

export mutation take_back(edit db: State, edit tx: Tx, seen: Seen<Version>, note: Note = "") {
  steps.add(edit db, edit tx, seen, :take_back, note)
}
