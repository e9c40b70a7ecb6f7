// The help desk lists many folders at once. They first see what each line would do.
import calls { Seen }
import fields
import server/backend { Staff, Tx, User }
import ../share/folder_path { FolderPath }
import ./access
import ./access { Viewer }
import ./listing
import ./sheet { Line }
import ./state { State }

// A line is listed unless it has a `problem`.
pub data PreviewLine {
  key number: Int,
  path: Text,
  megabytes: Int? = none,
  email: Text? = none,
  problem: Text? = none,
}

pub PreviewLine is fields.Fields

export query preview(staff: Staff, db: State, text: Text) -> List<PreviewLine> {
  plan(db, access.viewer_for(db, User.of_staff(staff)), text).map(line => match line.outcome {
    :ready(new) => PreviewLine {
      number: line.number,
      path: "{new.path}",
      megabytes: new.details.size.megabytes,
      email: "{new.last_user.email}",
    }
    :refused(problem) => PreviewLine { number: line.number, path: line.path, problem }
  })
}

// `ready` has the numbers of the lines that the preview said would be listed.
export mutation run(_: Staff, edit db: State, edit tx: Tx, text: Text, ready: Seen<List<Int>>) {
  lines = plan(db, access.author(db, tx), text)
  ready.check_unchanged(
    lines.filter(line => line.outcome is :ready(_)).map(line => line.number),
    "The list of folders has changed since this was checked. Check it again.",
  )

  for line in lines {
    invariant db.accounts == (old db).accounts and db.only_adds_to(old db, tx.user_id)

    if line.outcome is :ready(new) { _ = listing.list(edit db, edit tx, new) }
  }
}

// Also refuses each line whose space is already counted, on the list or by an earlier line.
fn plan(db: State, viewer: Viewer, text: Str) -> List<Line> {
  var lines = sheet.read(text), earlier = EarlierLines {}
  for edit line in lines {
    :ready(new) = line.outcome else continue
    if (listing.clash(db, viewer, new.path) else earlier.clash(new.path)) is some(reason) {
      line.outcome = :refused(reason)
    } else {
      earlier.add(new.path, line.number)
    }
  }

  lines
}

// Line numbers, by the path that's on the line and by each folder that it's inside.
type EarlierLines { at: Map<Text, Int> = Map(), within: Map<Text, Int> = Map() }

fn EarlierLines.add(edit self, path: FolderPath, number: Int) {
  @at[path.spelling] = number
  for ancestor in path.ancestors() { @within[ancestor] = number }
}

fn EarlierLines.clash(self, path: FolderPath) -> Text? {
  if @at.get(path.spelling) is some(number) { return "This folder is also on line {number}." }
  if @within.get(path.spelling) is some(number) {
    return "This contains the folder on line {number}."
  }

  around = try path.ancestors().filter_map(ancestor => @at.get(ancestor)).first()
  "This is inside the folder on line {around}."
}
