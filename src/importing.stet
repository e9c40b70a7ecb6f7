// The help desk lists many folders at once. They first see what each line would do.
import calls { Seen }
import fields
import server/backend { Staff, Tx, User }
import ./access
import ./access { Viewer }
import ./listing
import ./sheet { Line }
import ./state { Overlap, State }

// A line is listed unless it has a `problem`.
pub data PreviewLine {
  key number: Int,
  path: Text,
  megabytes: Int? = none,
  email: Text? = none,
  problem: Text? = none,
}

pub PreviewLine is fields.Fields

export query preview(staff: Staff, db: State, text: Text) -> List<PreviewLine> {
  plan(db, access.viewer_for(db, User.of_staff(staff)), text).map(line => match line.outcome {
    :ready(new) => PreviewLine {
      number: line.number,
      path: "{new.path}",
      megabytes: new.details.size.megabytes,
      email: "{new.last_user.email}",
    }
    :refused(problem) => PreviewLine { number: line.number, path: line.path, problem }
  })
}

// `ready` has the numbers of the lines that the preview said would be listed.
export mutation run(_: Staff, edit db: State, edit tx: Tx, text: Text, ready: Seen<List<Int>>) {
  lines = plan(db, access.author(db, tx), text)
  ready.check_unchanged(
    lines.filter(line => line.outcome is :ready(_)).map(line => line.number),
    "The list of folders has changed since this was checked. Check it again.",
  )

  for line in lines {
    invariant db.accounts == (old db).accounts and db.only_adds_to(old db, tx.user_id)
    invariant if (old db).lists_no_space_twice() { db.lists_no_space_twice() }

    if line.outcome is :ready(new) { _ = listing.list(edit db, edit tx, new) }
  }
}

// Also refuses each line whose space is already counted, on the list or by an earlier line, and
// each that names the viewer.
fn plan(db: State, viewer: Viewer, text: Str) -> List<Line> {
  // The lines that are ready make a list of their own, with their numbers as ids.
  var lines = sheet.read(text), earlier = State.empty()
  for edit line in lines {
    :ready(new) = line.outcome else continue
    if listing.clash(db, viewer, new.path) is some(reason) {
      line.outcome = :refused(reason)
    } else if earlier.overlap(new.path) is some(overlap) {
      line.outcome = :refused(describe(overlap))
    } else if not access.may_name(viewer, new.last_user) {
      line.outcome = :refused(listing.self_naming_refusal)
    } else {
      // allow(lost-edit): a plan saves nothing.
      earlier.add_folder("{line.number}", new.asked_by(viewer.person, Moment.epoch()))
    }
  }

  lines
}

fn describe(overlap: Overlap) -> Text {
  match overlap {
    :same(number) => "This folder is also on line {number}."
    :inside(number) => "This is inside the folder on line {number}."
    :contains(number) => "This contains the folder on line {number}."
  }
}
