// One action on many folders. Each folder is judged and saved by the code that does so for one.
import calls { Seen }
import server/backend { Tx, User }
import server/members { Members }
import ../share/batch_limit
import ../share/person { Person }
import ./access
import ./access { Viewer }
import ./keeper_mail
import ./leavers
import ./outline { Outline }
import ./shown { Version }
import ./state { State, database }
import ./steps
import ./trail { Move, Note, Step, Trail, standing_after }

pub type Action = keep | release | refer(Person) | take_back | ask(Person) | delete

table Action.move(self) -> Move {
  :keep             => :keep
  :release          => :release
  :refer(colleague) => :refer(colleague)
  :take_back        => :take_back
  :ask(lead)        => :ask(lead)
  :delete           => :delete
}

// The claims below rest on this.
claim every action: Action {
  match (action, action.move()) {
    (:refer(sent), :refer(saved)) | (:ask(sent), :ask(saved)) => saved == sent
    (:keep, :keep) | (:release, :release) | (:take_back, :take_back) | (:delete, :delete) => true
    else => false
  }
}

// What a batch makes of a folder. One that's `overruled` is taken from its keeper, and then waits.
pub type Outcome =
  | orphaned
  | overruled
  | waiting
  | claimed
  | released
  | deleted
  | left_out(reason: Text)

pub data Verdict { version: Version, outcome: Outcome }

// A folder that the user may not see gets no verdict, just like one that isn't listed.
// This doesn't take the State, since such a query can't read who is disabled.
export query preview(user: User, chosen: List<Text>, action: Action) -> List<Verdict> {
  db = database.state()
  judge_all(db, database.members(), access.viewer_for(db, user), chosen, action)
}

const out_of_date = "Nothing was saved, since the preview is out of date."

// `seen` is the preview. It comes from the browser, so each folder is judged again.
export mutation confirm(
  edit db: State,
  edit tx: Tx,
  seen: Seen<List<Verdict>>,
  action: Action,
  note: Note = "",
) {
  spec wanted = seen.value.filter(verdict => verdict.outcome is not :left_out(_))

  // Each folder that wasn't left out has gained the step that was sent, as the preview said.
  claim if succeeds {
    every verdict in wanted {
      steps.has_gained(old db, db, old tx, verdict.version, action.move(), note)
        and db.folder(verdict.version.id) is some(now)
        and verdict.outcome.describes(now.trail)
    }
  }

  // No other folder changes, and none in a way that the caller couldn't change it alone.
  claim every id: Text {
    db.folders.row(id) == (old db).folders.row(id) or any verdict in wanted {
      verdict.version.id == id
        and steps.is_acceptable(old db, old tx, verdict.version, action.move())
    }
  }

  // It's refused only if it's empty or too large, or if its preview has stopped being true.
  claim if 0 < wanted.size <= 5_000
      and every verdict in wanted { is_still_true(old db, old tx, verdict, action) } {
    succeeds
  }

  // Whoever names a folder that they may not see is refused as if it weren't listed.
  claim if wanted.size <= 5_000 and any verdict in wanted {
    not access.is_readable(old db, old tx.user_id, old tx.role, verdict.version.id)
  } {
    fails calls.CallError(refused) and refused.message == out_of_date
  }

  planned = Set.of(seen.value.filter(verdict => verdict.outcome is not :left_out(_))).into_list()
  prove every verdict in planned { wanted.has(verdict) }
  if planned.is_empty() { fail calls.invalid("There's nothing to confirm.") }
  if batch_limit.refusal(planned.size) is some(reason) { fail calls.invalid(reason) }
  check_still_true(db, tx, planned, action)

  if action is :ask(lead) {
    viewer = access.author(db, tx)
    ids = planned.map(verdict => copy verdict.version.id)
    redirected = ids.map(id => Outline(id, access.find(db, viewer, id)))
    keeper_mail.queue(edit tx, viewer.person, lead, redirected)
  }

  add_steps(edit db, edit tx, planned.map(verdict => copy verdict.version), action.move(), note)
}

fn add_steps(edit db: State, edit tx: Tx, folders: [Version], move: Move, note: Note) {
  proved require move is not :correct(_) and folders.all_distinct(seen => seen.id)
  proved require every seen in folders { steps.is_acceptable(db, tx, seen, move) }
  claim succeeds
  claim every seen in folders { steps.has_gained(old db, db, old tx, seen, move, note) }
  claim every id: Text {
    db.folders.row(id) == (old db).folders.row(id) or any seen in folders { seen.id == id }
  }

  for done, seen in folders {
    invariant db.accounts == (old db).accounts and tx.members == old tx.members
    invariant every i in 0..done { steps.has_gained(old db, db, old tx, folders[i], move, note) }
    invariant every id: Text {
      db.folders.row(id) == (old db).folders.row(id) or any i in 0..done { folders[i].id == id }
    }

    steps.add(edit db, edit tx, Seen.of(seen), move, note)
  }
}

fn check_still_true(db: State, tx: Tx, planned: [Verdict], action: Action) {
  proved require every verdict in planned { verdict.outcome is not :left_out(_) }
  claim succeeds == every verdict in planned { is_still_true(db, tx, verdict, action) }
  claim if fails refused { refused.message == out_of_date }

  viewer = access.author(db, tx)
  for verdict in planned {
    current = judge(db, tx.members, viewer, verdict.version.id, action)
    Seen.of(some(copy verdict)).check_unchanged(current, out_of_date)
  }
}

spec fn is_still_true(db: State, tx: Tx, verdict: Verdict, action: Action) -> Bool {
  steps.is_acceptable(db, tx, verdict.version, action.move())
    and db.folder(verdict.version.id) is some(saved)
    and verdict.outcome == promised(saved.trail, action)
}

// Whether a trail, with the batch's step at its end, stands as this says.
spec fn Outcome.describes(self, trail: Trail) -> Bool {
  match self {
    :orphaned => trail.standing() is :orphaned
    :overruled | :waiting => trail.standing() is :waiting(_)
    :claimed => trail.standing() is :claimed(_)
    :released => trail.standing() is :released(_)
    :deleted => trail.standing() is :deleted
    :left_out(_) => false
  }
}

fn judge_all(
  db: State,
  everyone: Members,
  viewer: Viewer,
  chosen: [Text],
  action: Action,
) -> List<Verdict> {
  claim fails == (Set.of(chosen).size > 5_000)

  // There's a verdict on each chosen folder that they may see, once, and on no other.
  claim if succeeds {
    (every verdict in result {
      chosen.has(verdict.version.id) and verdict.is_true(db, everyone, viewer, action)
    })
      and result.all_distinct(verdict => verdict.version.id)
      and every id in chosen {
        if db.folder(id) is some(saved) and viewer.may_see(saved) {
          any verdict in result { verdict.version.id == id }
        }
      }
  }

  ids = Set.of(chosen).into_list()
  if batch_limit.refusal(ids.size) is some(reason) { fail calls.invalid(reason) }

  var verdicts = List<Verdict>()
  for done, id in ids {
    invariant every verdict in verdicts { ids[..done].has(verdict.version.id) }
    invariant verdicts.all_distinct(verdict => verdict.version.id)

    verdicts.push(judge(db, everyone, viewer, id, action) else continue)
  }

  verdicts
}

fn judge(db: State, everyone: Members, viewer: Viewer, id: Str, action: Action) -> Verdict? {
  claim (result is not none) == (db.folder(id) is some(saved) and viewer.may_see(saved))
  claim if result is some(verdict) {
    verdict.version.id == id and verdict.is_true(db, everyone, viewer, action)
  }

  saved = access.find(db, viewer, id) catch _ { return none }
  outcome = outcome_of(everyone, viewer, saved.trail, action.move())
  Verdict { version: Version(id, saved), outcome }
}

fn outcome_of(everyone: Members, viewer: Viewer, trail: Trail, move: Move) -> Outcome {
  is_keeper_disabled = leavers.is_keeper_disabled(everyone, trail.standing())
  access.permit_move(viewer, trail, is_keeper_disabled, move) catch refused {
    return :left_out(refused.message)
  }

  match standing_after(trail.steps, Step { by: viewer.person, at: Moment.epoch(), move }) {
    :waiting(_) if move is :ask(_) and trail.standing() is :claimed(_) => :overruled
    :waiting(_) => :waiting
    :claimed(_) => :claimed
    :released(_) => :released
    :deleted => :deleted
    :orphaned => :orphaned
  }
}

// Whether the viewer may see the folder, and this says truly what it is and what it would become.
spec fn Verdict.is_true(
  self,
  db: State,
  everyone: Members,
  viewer: Viewer,
  action: Action,
) -> Bool {
  saved = db.folder(@version.id) else return false
  (me, trail) = (viewer.person.email, saved.trail)
  viewer.may_see(saved)
    and @version.describes(saved)
    and if steps.is_allowed(me, viewer.is_staff, everyone, trail, action.move()) {
      @outcome == promised(trail, action)
    } else {
      @outcome is :left_out(_)
    }
}

spec fn promised(trail: Trail, action: Action) -> Outcome {
  match action {
    :keep => :claimed
    :release => :released
    :refer(colleague) if trail.has(colleague.email) => :orphaned
    :ask(_) if trail.status() is :claimed => :overruled
    :refer(_) | :ask(_) | :take_back => :waiting
    :delete => :deleted
  }
}
