// The help desk lists many folders at once, and may update those that are already listed. They
// first see what each line would do.
import calls { Seen }
import email { Email }
import fields
import server/backend { Staff, Tx }
import ./access
import ./folder { Folder }
import ./import_plan { Plan, Planned }
import ./listing
import ./sheet { UnreadColumn }
import ./state { State }
import ./updating
import ./updating { Figures }

// Those that need the most thought come first. `ask_again` is an update that undoes a release.
pub type Effect = skip | ask_again | update | list | unchanged

pub Effect is fields.Fields

// `email` is whoever will be asked.
pub data PreviewLine {
  key number: Int,
  path: Text,
  effect: Effect = :list,
  megabytes: Int? = none,
  email: Email? = none,
  problem: Text? = none,
  change: Change? = none,
}

pub data Change { before: Figures, after: Figures }

pub PreviewLine is fields.Fields
pub Change is fields.Fields

// `fingerprint` stands for its updates.
pub data Preview { lines: List<PreviewLine>, fingerprint: Text, unread: List<UnreadColumn> }

export query preview(staff: Staff, db: State, text: Text, is_updating: Bool = false) -> Preview {
  // The claims on `run` are about this plan.
  spec current = Plan(db, access.staff_viewer(db, staff), text, is_updating)
  claim if succeeds { result.lines == current.lines.map(show) }

  Plan { lines, updates, unread } = Plan(db, access.staff_viewer(db, staff), text, is_updating)
  Preview { lines: lines.map(show), fingerprint: updating.fingerprint(updates), unread }
}

fn show(line: Planned) -> PreviewLine {
  number = line.number
  match line.outcome {
    :ready(new) => PreviewLine {
      number,
      path: "{new.path}",
      megabytes: new.details.size.megabytes,
      email: new.last_user.email,
    }
    :update(update, releaser) => PreviewLine {
      number,
      path: update.seen.path,
      effect: if releaser is none { :update } else { :ask_again },
      megabytes: update.after.size.megabytes,
      email: releaser,
      change: Change { before: update.before(), after: update.after },
    }
    :unchanged(scan) => PreviewLine {
      number,
      path: "{scan.path}",
      effect: :unchanged,
      megabytes: scan.size.megabytes,
    }
    :refused(problem) => PreviewLine { number, path: line.path, effect: :skip, problem }
  }
}

const out_of_date = "The list of folders has changed since this was checked. Check it again."

// `ready` has the numbers of the lines that the preview said would be listed. `is_updating` and
// `fingerprint` are the preview's too.
export mutation run(
  _: Staff,
  edit db: State,
  edit tx: Tx,
  text: Text,
  ready: Seen<List<Int>>,
  is_updating: Bool = false,
  fingerprint: Text = "",
) {
  spec current = Plan(old db, access.author(old db, old tx), text, is_updating)

  // It's saved only if the sheet would still list the same lines, and make the same updates.
  claim if succeeds {
    ready.value == current.numbers_to_list()
      and fingerprint == updating.fingerprint(current.updates)
  }

  // Then it does what each line of its preview says, and no other folder changes.
  claim if succeeds { is_carried_out(current.lines, old db, db) }

  // No folder loses its place on the list, its path or its description.
  claim if succeeds {
    every id: Text {
      if (old db).folder(id) is some(was) {
        db.folder(id) is some(now) and (now.path, now.description) == (was.path, was.description)
      }
    }
  }

  // Without the box, no listed folder changes at all.
  claim if succeeds and not is_updating {
    every id: Text {
      (old db).folder(id) is none or db.folder(id) == (old db).folder(id)
    }
  }

  plan = Plan(db, access.author(db, tx), text, is_updating)
  ready.check_unchanged(plan.numbers_to_list(), out_of_date)
  Seen.of(fingerprint).check_unchanged(updating.fingerprint(plan.updates), out_of_date)

  updating.save_all(edit db, edit tx, plan.updates)
  list_all(edit db, edit tx, plan.lines)

  // These tie what was saved to the preview's words for it.
  prove every line in plan.lines {
    if line.outcome is :update(update, _) { plan.updates.has(update) }
  }

  prove every line in plan.lines {
    if line.outcome is :update(update, _) {
      show(line).tells_of((old db).folder(update.seen.id), db.folder(update.seen.id))
    }
  }

  prove every line in plan.lines {
    every id: Text {
      if line.outcome is :ready(new) and listing.is_listed_as(db, id, new) {
        show(line).tells_of(none, db.folder(id))
      }
    }
  }
}

fn list_all(edit db: State, edit tx: Tx, lines: [Planned]) {
  claim if succeeds {
    db.accounts == (old db).accounts and db.only_adds_to(old db, old tx.user_id)
  }

  claim if succeeds and (old db).lists_no_space_twice() { db.lists_no_space_twice() }
  claim if succeeds { are_just_listed(lines, old db, db) }

  for done, line in lines {
    invariant are_just_listed(lines[..done], old db, db)
    invariant db.accounts == (old db).accounts and db.only_adds_to(old db, tx.user_id)
    invariant if (old db).lists_no_space_twice() { db.lists_no_space_twice() }

    if line.outcome is :ready(new) { _ = listing.list(edit db, edit tx, new) }
  }
}

// Whether each line that's ready has been listed, and nothing else has.
spec fn are_just_listed(lines: [Planned], before: State, after: State) -> Bool {
  (every line in lines {
    if line.outcome is :ready(new) {
      any id: Text {
        before.folder(id) is none and listing.is_listed_as(after, id, new)
      }
    }
  })
    and every id: Text {
      after.folder(id) == before.folder(id) or any line in lines {
        line.outcome is :ready(new) and listing.is_listed_as(after, id, new)
      }
    }
}

spec fn is_carried_out(lines: [Planned], before: State, after: State) -> Bool {
  (every line in lines {
    show(line).effect is :skip | :unchanged
      or any id: Text { show(line).tells_of(before.folder(id), after.folder(id)) }
  })
    and every id: Text {
      after.folder(id) == before.folder(id)
        or any line in lines { show(line).tells_of(before.folder(id), after.folder(id)) }
    }
}

// Whether this line of a preview says that a folder will be listed or updated in just this way.
spec fn PreviewLine.tells_of(self, before: Folder?, after: Folder?) -> Bool {
  now = after else return false
  is_asked = @email is not none and now.trail.asked() == @email
  @path == now.path.spelling and @megabytes == now.megabytes and match (@effect, before) {
    (:list, none) => is_asked
    (:update, some(was)) => @shows_change(was, now) and now.trail == was.trail
    (:ask_again, some(was)) =>
      @shows_change(was, now) and was.trail.status() is :released and is_asked
    else => false
  }
}

spec fn PreviewLine.shows_change(self, was: Folder, now: Folder) -> Bool {
  @change is some(change) and change.before.are_of(was) and change.after.are_of(now)
}
