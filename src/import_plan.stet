// What each line of a sheet would do. A plan saves nothing, and importing.stet shows it and carries
// it out.
import email { Email }
import ./access
import ./access { Viewer }
import ./earlier_lines { EarlierLines }
import ./folder { Folder }
import ./listing
import ./listing { NewFolder }
import ./sheet { Line, Scan, Sheet, UnreadColumn }
import ./state { State }
import ./updating { Update }

// The lines are in the sheet's order, and `updates` has the updates among them.
pub data Plan { lines: List<Planned>, updates: List<Update>, unread: List<UnreadColumn> }

pub data Planned { number: Int, path: Text, outcome: Outcome }

pub type Outcome =
  | ready(NewFolder)
  | update(Update, releaser: Email?)
  | unchanged(Scan)
  | refused(reason: Text)

// Updates and listings are planned apart. Neither can affect the other, since an update is of a
// listed folder, and a new one can't share space with that.
pub fn Plan.new(db: State, viewer: Viewer, text: Str, is_updating: Bool) -> Plan {
  claim if succeeds {
    (every update in result.updates { is_updating and update.is_about(db) })
      and result.updates.all_distinct(update => update.seen.id)
  }

  claim if succeeds {
    every update: Update {
      result.updates.has(update)
        == any line in result.lines { line.outcome is :update(made, _) and made == update }
    }
  }

  claim if succeeds {
    every line in result.lines { line.outcome.names_releaser(db) }
  }

  Sheet { lines, unread } = sheet.read(text, is_updating, path => db.folder_at(path.spelling))
  var planned = plan_updates(db, viewer, lines)
  updates = updates_in(planned)
  planned.append(plan_listings(db, viewer, lines))
  planned.append(refused_as_read(lines))
  planned.sort_by(line => line.number)
  Plan { lines: planned, updates, unread }
}

pub fn Plan.numbers_to_list(self) -> List<Int> {
  @lines.filter(line => line.outcome is :ready(_)).map(line => line.number)
}

fn Planned.new(line: Line, take outcome: Outcome) -> Planned {
  Planned { number: line.number, path: line.path, outcome }
}

fn refused_as_read(lines: [Line]) -> List<Planned> {
  lines.filter_map(line => {
    if line.content is :refused(reason) { Planned(line, :refused(reason)) } else { none }
  })
}

// ## Listing

fn plan_listings(db: State, viewer: Viewer, lines: [Line]) -> List<Planned> {
  claim if succeeds {
    every line in result { line.outcome is :ready(_) | :refused(_) }
  }

  var planned = List<Planned>(), earlier = EarlierLines()
  for line in lines {
    :new_folder(new) = line.content else continue
    outcome = judge_listing(db, viewer, earlier, new)
    if outcome is not :refused(_) { earlier.add(new.path, line.number) }
    planned.push(Planned(line, outcome))
  }

  planned
}

fn judge_listing(db: State, viewer: Viewer, earlier: EarlierLines, new: NewFolder) -> Outcome {
  if listing.clash(db, viewer, new.path) is some(reason) { return :refused(reason) }
  if earlier.clash(new.path) is some(reason) { return :refused(reason) }
  if not access.may_name(viewer, new.last_user) { return :refused(listing.self_naming_refusal) }
  :ready(new)
}

// ## Updating

fn plan_updates(db: State, viewer: Viewer, lines: [Line]) -> List<Planned> {
  proved require every line in lines {
    if line.content is :scan(id, scan) { db.folder(id)?.path == scan.path }
  }

  claim if succeeds {
    (every update in updates_in(result) { update.is_about(db) })
      and updates_in(result).all_distinct(update => update.seen.id)
      and every line in result { line.outcome.names_releaser(db) }
  }

  claim if succeeds and every line in lines { line.content is not :scan(_, _) } {
    result.is_empty()
  }

  var planned = List<Planned>(), earlier = EarlierLines()
  for line in lines {
    invariant every update in updates_in(planned) {
      update.is_about(db) and earlier.has(update.seen.path)
    }

    invariant every done in planned { done.outcome.names_releaser(db) }
    invariant updates_in(planned).all_distinct(update => update.seen.id)

    :scan(id, scan) = line.content else continue
    outcome = judge_update(db, viewer, earlier, id, scan)
    if outcome is not :refused(_) { earlier.add(scan.path, line.number) }
    planned.push(Planned(line, outcome))
  }

  planned
}

fn updates_in(lines: [Planned]) -> List<Update> {
  lines.filter_map(line => if line.outcome is :update(update, _) { update } else { none })
}

fn judge_update(db: State, viewer: Viewer, earlier: EarlierLines, id: Str, scan: Scan) -> Outcome {
  proved require db.folder(id)?.path == scan.path
  claim if succeeds and result is :update(update, _) {
    update.is_about(db) and update.seen.path == scan.path.spelling
  }

  if earlier.repeat(scan.path) is some(reason) { return :refused(reason) }
  access.look_at(db, viewer, id, saved => compare(viewer, id, saved, scan))
}

// An update is a correction, so it's allowed on the same terms.
fn compare(viewer: Viewer, id: Str, saved: Folder, scan: Scan) -> Outcome {
  update = Update(id, saved, scan)
  if update.after == update.before() { return :unchanged(scan) }
  if access.refusal(viewer, saved.trail, is_keeper_disabled: false, :correct) is some(reason) {
    return :refused(reason)
  }

  :update(update, if saved.trail.standing() is :released(by) { by.email } else { none })
}

pub spec fn Outcome.names_releaser(self, db: State) -> Bool {
  :update(update, releaser) = self else return true
  match db.folder(update.seen.id)?.trail.standing() {
    some(:released(by)) => releaser == by.email
    else => releaser is none
  }
}
