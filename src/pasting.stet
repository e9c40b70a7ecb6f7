// Staff choose folders by pasting their paths.
import server/backend { Staff }
import ./access
import ./sheet
import ./state { State }
import ./summary { Pick, pick_of }

// Each folder comes once. `unlisted` has each other line, as it was typed.
pub data Pasted { found: List<Pick>, unlisted: List<Text> }

export query look_up(staff: Staff, db: State, text: Text) -> Pasted {
  viewer = access.staff_viewer(db, staff)
  var ids = Set<Text>(), unlisted = List<Text>()
  for typed in sheet.distinct_lines(text) {
    if sheet.path_in(typed) is some(path) and db.folder_at(path.spelling) is some(id) {
      ids.add(id)
    } else {
      unlisted.push(typed)
    }
  }

  Pasted { found: ids.into_list().map(id => pick_of(access.outline_of(db, viewer, id))), unlisted }
}
