// People to offer as someone types a name. A slip in an address would send a question nowhere, or
// hide a loop. They come only from trails that the user may read, so this is no directory.
import email { Email }
import text_search
import server/backend { User }
import ../share/person { Person }
import ./access
import ./state { State }

const most_offered = 6

export query people(user: User, db: State, typed: Text) -> List<Person> {
  claim succeeds and every offered in result { is_on_readable_trail(db, user, offered) }

  if typed.is_blank() { return [] }
  viewer = access.viewer_for(db, user)

  // This is folded once, since it may be long and there may be thousands of people.
  wanted = text_search.fold(typed.trim())
  var found = Map<Email, Person>()
  for folder in access.visible_folders(db, viewer) {
    invariant every _, offered in found { is_on_readable_trail(db, user, offered) }

    for named in access.look_at(db, viewer, folder.id, saved => saved.trail.named()) {
      if named.email == viewer.person.email or found.has(named.email) { continue }
      if text_search.fold("{named.name} {named.email}").contains(wanted) {
        found[named.email] = named
      }

      if found.size == most_offered { return found.values() }
    }
  }

  found.values()
}

spec fn is_on_readable_trail(db: State, user: User, offered: Person) -> Bool {
  any id: Text {
    access.is_readable(db, user.id, user.role, id)
      and db.folder(id) is some(saved)
      and any step in saved.trail.steps {
        step.move is :ask(named) | :refer(named) and named == offered
      }
  }
}
