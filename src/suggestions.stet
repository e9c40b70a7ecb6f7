// People to offer as someone types a name. A slip in an address would send a question nowhere, or
// hide a loop. They come only from trails that the user may read, so this is no directory.
import email { Email }
import text_search
import server/backend { User }
import ../share/person { Person }
import ./access
import ./state { State }

const most_offered = 6

export query people(user: User, db: State, typed: Text) -> List<Person> {
  if typed.is_blank() { return [] }
  viewer = access.viewer_for(db, user)
  var found = Map<Email, Person>()
  for (_, saved) in access.visible_folders(db, viewer) {
    for named in saved.trail.named() {
      if named.email == viewer.person.email or found.has(named.email) { continue }
      if text_search.contains("{named.name} {named.email}", typed.trim()) {
        found[named.email] = named
      }

      if found.size == most_offered { return found.values() }
    }
  }

  found.values()
}
