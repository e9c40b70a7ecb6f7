// The help desk's table of every folder. There may be thousands, so the server searches and sorts.
import csv
import email { Email }
import text_search
import time
import extra/data_table { Query, ServerPage }
import server/backend { Staff }
import ../share/folder_path { FolderPath }
import ./access
import ./access { Viewer }
import ./folder { Folder }
import ./leavers
import ./outline { Outline }
import ./state { State, database }
import ./summary { Pick, Summary }

// `megabytes` is the size of all the folders that match, on every page.
pub data Found { page: ServerPage<Summary>, megabytes: Int }

// The table takes two queries, and the page shows the second's answer whenever it has one.
//
// This one takes `db`, so an open screen has it run again only when something is saved. But such a
// query can't read who is disabled, so it ignores the filter on disabled keepers.
export query search(staff: Staff, db: State, query: Query) -> Found {
  viewer = access.staff_viewer(db, staff)
  folders = access.visible_folders(db, viewer)
  one_page(db, viewer, matching_without_keeper_filter(db, viewer, folders, query), query)
}

// This one doesn't take `db`, so it can read who is disabled, but an open screen has it run every
// two seconds. That's too often to go through every folder for nothing, so it returns none at once
// unless the query has the filter on disabled keepers.
export query search_left_behind(staff: Staff, query: Query) -> Found? {
  if not wants_left_behind(query) { return none }
  db = database.state()
  viewer = access.staff_viewer(db, staff)
  one_page(db, viewer, matching_whole_query(db, viewer, query), query)
}

fn one_page(db: State, viewer: Viewer, found: [Outline], query: Query) -> Found {
  page = query.page_of(found)
  rows = summary.of_each(db, viewer, page.rows)
  Found {
    page: ServerPage { rows, total: page.total, query: page.query },
    megabytes: found.sum(folder => folder.megabytes),
  }
}

// All that the query finds, on every page, for a batch.
export query picks(staff: Staff, query: Query) -> List<Pick> {
  db = database.state()
  matching_whole_query(db, access.staff_viewer(db, staff), query).map(summary.pick_of)
}

// The same, as CSV.
export query sheet(staff: Staff, query: Query) -> Text {
  db = database.state()
  viewer = access.staff_viewer(db, staff)
  var out = csv.Writer.for_people(',')
  out.write_row(["path", "megabytes", "status", "deleted", "person", "trail", "last_step"])
  var text = out.take_text()
  for folder in matching_whole_query(db, viewer, query) {
    out.write_row(access.look_at(db, viewer, folder.id, cells_after_path))
    text.add("{path_cell(folder.path)},{out.take_text()}")
  }

  text
}

// The writer would guard against formulas by changing /p/a,-b to /p/a,'-b. A path needs no guard,
// whatever a spreadsheet takes for the separator, since it's quoted at the start of its line and
// begins with a slash.
fn path_cell(path: FolderPath) -> Text { "\"{path.spelling.replace("\"", "\"\"")}\"" }

fn cells_after_path(saved: Folder) -> List<Text> {
  standing = saved.trail.standing()
  [
    "{saved.megabytes}",
    standing.status().name,
    if standing is :deleted { "yes" } else { "no" },
    if standing is :waiting(person) | :claimed(person) | :released(person) {
      "{person.email}"
    } else {
      ""
    },
    saved.trail.named().map(person => "{person.email}").join(" > "),
    "{time.date(saved.trail.latest().at)}",
  ]
}

fn wants_left_behind(query: Query) -> Bool { query.filter_value("keeper") == "disabled" }

// Returns the folders that the query asks for, in its order.
fn matching_whole_query(db: State, viewer: Viewer, query: Query) -> List<Outline> {
  var folders = access.visible_folders(db, viewer)
  if wants_left_behind(query) {
    everyone = database.members()
    folders.retain(folder => leavers.is_keeper_disabled(everyone, folder.standing))
  }

  matching_without_keeper_filter(db, viewer, folders, query)
}

// Returns those of these folders that pass the search and the other filters, in the query's order.
fn matching_without_keeper_filter(
  db: State,
  viewer: Viewer,
  take folders: List<Outline>,
  query: Query,
) -> List<Outline> {
  (words, statuses) = (query.search_words(), query.filter_values("status"))
  hides_deleted = query.filter_value("on_disk") != ""
  asked = Email.read(query.filter_value("asked"))
  var found = folders
  found.retain(folder => {
    (statuses.is_empty() or statuses.has(folder.standing.status().name))
      and not (hides_deleted and folder.standing is :deleted)
      and (asked is none or folder.standing.asked() == asked)
      and (words.is_empty()
        or access.look_at(db, viewer, folder.id, saved => mentions_all(saved, words)))
  })

  order = query.order("-megabytes")
  match order.field {
    "path" => found.sort_by(folder => folder.path.spelling[..])
    "status" => found.sort_by(folder => Int(folder.standing.status()))
    "moved_at" => found.sort_by(folder => folder.moved_at)
    else => found.sort_by(folder => folder.megabytes)
  }

  if order.is_descending { found.reverse() }
  found
}

// `words` are already folded, as `search_words` gives them.
fn mentions_all(saved: Folder, words: [Text]) -> Bool {
  people = saved.trail.named().map(person => "{person.name} {person.email}").join(" ")
  text = text_search.fold("{saved.path} {saved.description} {people}")
  words.all(word => text.contains(word))
}
