// The help desk's table of every folder. There may be thousands, so the server searches and sorts.
import csv
import email { Email }
import text_search
import time
import extra/data_table { Query, ServerPage }
import server/backend { Staff }
import ./access
import ./folder { Folder }
import ./state { State }
import ./summary { Summary }

// `megabytes` is the size of all the folders that match, on every page.
pub data Found { page: ServerPage<Summary>, megabytes: Int }

export query search(staff: Staff, db: State, query: Query) -> Found {
  found = matching(access.all_folders(db, staff), query)
  rows = found.map(((id, saved)) => Summary(id, saved))
  Found { page: query.page_of(rows), megabytes: rows.sum(row => row.megabytes) }
}

// All that the query finds, on every page, as CSV.
export query sheet(staff: Staff, db: State, query: Query) -> Text {
  var out = csv.Writer.for_people(',')
  out.write_row(["path", "megabytes", "status", "deleted", "person", "trail", "last_step"])
  for (_, saved) in matching(access.all_folders(db, staff), query) {
    out.write_row(cells_of(saved))
  }

  out.take_text()
}

fn cells_of(saved: Folder) -> List<Text> {
  standing = saved.trail.standing()
  [
    "{saved.path}",
    "{saved.megabytes}",
    standing.status().name,
    if standing is :deleted { "yes" } else { "no" },
    if standing is :waiting(person) | :claimed(person) | :released(person) {
      "{person.email}"
    } else {
      ""
    },
    saved.trail.named().map(person => "{person.email}").join(" > "),
    "{time.date(saved.trail.latest().at)}",
  ]
}

// Returns the folders that the query asks for, in its order.
fn matching(take folders: List<(Text, Folder)>, query: Query) -> List<(Text, Folder)> {
  (words, statuses) = (query.search_words(), query.filter_values("status"))
  hides_deleted = query.filter_value("on_disk") != ""
  asked = Email.read(query.filter_value("asked"))
  var found = folders
  found.retain(((_, saved)) => {
    (statuses.is_empty() or statuses.has(saved.trail.status().name))
      and not (hides_deleted and saved.trail.standing() is :deleted)
      and (asked is none or saved.trail.asked() == asked)
      and mentions_all(saved, words)
  })

  order = query.order("-megabytes")
  match order.field {
    "path" => found.sort_by(((_, saved)) => saved.path.spelling[..])
    "status" => found.sort_by(((_, saved)) => Int(saved.trail.status()))
    "moved_at" => found.sort_by(((_, saved)) => saved.trail.latest().at)
    else => found.sort_by(((_, saved)) => saved.megabytes)
  }

  if order.is_descending { found.reverse() }
  found
}

// `words` are already folded, as `search_words` gives them.
fn mentions_all(saved: Folder, words: [Text]) -> Bool {
  if words.is_empty() { return true }
  people = saved.trail.named().map(person => "{person.name} {person.email}").join(" ")
  text = text_search.fold("{saved.path} {saved.description} {people}")
  words.all(word => text.contains(word))
}
