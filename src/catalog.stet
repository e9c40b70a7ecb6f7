// The help desk's table of every folder. There may be thousands, so the server searches and sorts.
import csv
import email { Email }
import text_search
import time
import extra/data_table { Query, ServerPage }
import server/backend { Staff }
import ./access
import ./folder { Folder }
import ./leavers
import ./state { State, database }
import ./summary { Pick, Summary }

// `megabytes` is the size of all the folders that match, on every page.
pub data Found { page: ServerPage<Summary>, megabytes: Int }

// This leaves the filter on disabled keepers to `search_left_behind`, since a query that takes the
// State can't read who is disabled. Any other is run every two seconds, which this is too slow for.
export query search(staff: Staff, db: State, query: Query) -> Found {
  one_page(matching(access.all_folders(db, staff), query), query)
}

// Returns none unless the query has the filter on disabled keepers.
export query search_left_behind(staff: Staff, query: Query) -> Found? {
  if wants_left_behind(query) { one_page(all_matching(staff, query), query) } else { none }
}

fn one_page(found: [(Text, Folder)], query: Query) -> Found {
  rows = found.map(((id, saved)) => Summary(id, saved))
  Found { page: query.page_of(rows), megabytes: rows.sum(row => row.megabytes) }
}

// All that the query finds, on every page, for a batch.
export query picks(staff: Staff, query: Query) -> List<Pick> {
  all_matching(staff, query).map(((id, saved)) => Pick(id, saved))
}

// The same, as CSV.
export query sheet(staff: Staff, query: Query) -> Text {
  var out = csv.Writer.for_people(',')
  out.write_row(["path", "megabytes", "status", "deleted", "person", "trail", "last_step"])
  for (_, saved) in all_matching(staff, query) { out.write_row(cells_of(saved)) }

  out.take_text()
}

fn cells_of(saved: Folder) -> List<Text> {
  standing = saved.trail.standing()
  [
    "{saved.path}",
    "{saved.megabytes}",
    standing.status().name,
    if standing is :deleted { "yes" } else { "no" },
    if standing is :waiting(person) | :claimed(person) | :released(person) {
      "{person.email}"
    } else {
      ""
    },
    saved.trail.named().map(person => "{person.email}").join(" > "),
    "{time.date(saved.trail.latest().at)}",
  ]
}

fn wants_left_behind(query: Query) -> Bool { query.filter_value("keeper") == "disabled" }

// Returns the folders that the query asks for, in its order.
fn all_matching(staff: Staff, query: Query) -> List<(Text, Folder)> {
  var folders = access.all_folders(database.state(), staff)
  if wants_left_behind(query) {
    everyone = database.members()
    folders.retain(((_, saved)) => leavers.is_keeper_disabled(everyone, saved.trail))
  }

  matching(folders, query)
}

// The same, by all but the filter on disabled keepers.
fn matching(take folders: List<(Text, Folder)>, query: Query) -> List<(Text, Folder)> {
  (words, statuses) = (query.search_words(), query.filter_values("status"))
  hides_deleted = query.filter_value("on_disk") != ""
  asked = Email.read(query.filter_value("asked"))
  var found = folders
  found.retain(((_, saved)) => {
    (statuses.is_empty() or statuses.has(saved.trail.status().name))
      and not (hides_deleted and saved.trail.standing() is :deleted)
      and (asked is none or saved.trail.asked() == asked)
      and mentions_all(saved, words)
  })

  order = query.order("-megabytes")
  match order.field {
    "path" => found.sort_by(((_, saved)) => saved.path.spelling[..])
    "status" => found.sort_by(((_, saved)) => Int(saved.trail.status()))
    "moved_at" => found.sort_by(((_, saved)) => saved.trail.latest().at)
    else => found.sort_by(((_, saved)) => saved.megabytes)
  }

  if order.is_descending { found.reverse() }
  found
}

// `words` are already folded, as `search_words` gives them.
fn mentions_all(saved: Folder, words: [Text]) -> Bool {
  if words.is_empty() { return true }
  people = saved.trail.named().map(person => "{person.name} {person.email}").join(" ")
  text = text_search.fold("{saved.path} {saved.description} {people}")
  words.all(word => text.contains(word))
}
