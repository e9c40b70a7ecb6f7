// One action on many folders. Each folder is judged and saved by the code that does so for one.
import calls { Seen }
import server/backend { Tx, User }
import server/members { Members }
import ../share/batch_limit
import ../share/person { Person }
import ./access
import ./access { Viewer }
import ./keeper_mail
import ./leavers
import ./shown { Version }
import ./state { State, database }
import ./steps
import ./trail { Move, Note, Step, Trail, standing_after }

pub type Action = keep | release | refer(Person) | take_back | ask(Person) | delete

table Action.move(self) -> Move {
  :keep             => :keep
  :release          => :release
  :refer(colleague) => :refer(colleague)
  :take_back        => :take_back
  :ask(lead)        => :ask(lead)
  :delete           => :delete
}

// What a batch makes of a folder. One that's `overruled` is taken from its keeper, and then waits.
pub type Outcome =
  | orphaned
  | overruled
  | waiting
  | claimed
  | released
  | deleted
  | left_out(reason: Text)

pub data Verdict { version: Version, outcome: Outcome }

// A folder that the user may not see gets no verdict, just like one that isn't listed.
// This doesn't take the State, since such a query can't read who is disabled.
export query preview(user: User, chosen: List<Text>, action: Action) -> List<Verdict> {
  db = database.state()
  judge_all(db, database.members(), access.viewer_for(db, user), chosen, action)
}

// `seen` is the preview. It comes from the browser, so each folder is judged again.
export mutation confirm(
  edit db: State,
  edit tx: Tx,
  seen: Seen<List<Verdict>>,
  action: Action,
  note: Note = "",
) {
  viewer = access.author(db, tx)
  planned = Set.of(seen.value.filter(verdict => verdict.outcome is not :left_out(_))).into_list()
  if planned.is_empty() { fail calls.invalid("There's nothing to confirm.") }
  ids = planned.map(verdict => verdict.version.id)
  Seen.of(planned).check_unchanged(judge_all(db, tx.members, viewer, ids, action))

  if action is :ask(lead) {
    keeper_mail.queue(edit tx, viewer.person, lead, ids.map(id => access.find(db, viewer, id)))
  }

  for verdict in planned {
    steps.add(edit db, edit tx, Seen.of(verdict.version), action.move(), note)
  }
}

fn judge_all(
  db: State,
  everyone: Members,
  viewer: Viewer,
  chosen: [Text],
  action: Action,
) -> List<Verdict> {
  ids = Set.of(chosen).into_list()
  if batch_limit.refusal(ids.size) is some(reason) { fail calls.invalid(reason) }
  ids.filter_map(id => judge(db, everyone, viewer, id, action))
}

fn judge(db: State, everyone: Members, viewer: Viewer, id: Str, action: Action) -> Verdict? {
  saved = access.find(db, viewer, id) catch _ { return none }
  outcome = outcome_of(everyone, viewer, saved.trail, action.move())
  Verdict { version: Version(id, saved), outcome }
}

fn outcome_of(everyone: Members, viewer: Viewer, trail: Trail, move: Move) -> Outcome {
  access.permit_move(
    viewer,
    trail,
    leavers.is_keeper_disabled(everyone, trail),
    move,
  ) catch refused {
    return :left_out(refused.message)
  }

  match standing_after(trail.steps, Step { by: viewer.person, at: Moment.epoch(), move }) {
    :waiting(_) if move is :ask(_) and trail.standing() is :claimed(_) => :overruled
    :waiting(_) => :waiting
    :claimed(_) => :claimed
    :released(_) => :released
    :deleted => :deleted
    :orphaned => :orphaned
  }
}
