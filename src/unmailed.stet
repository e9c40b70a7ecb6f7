// The overruled keepers whose mail the relay refused, so that staff can reach them another way.
import server/backend { Staff }
import ./access
import ./access { Viewer }
import ./state { State }

pub data UnmailedKeeper { folder_id: Text, address: Text, name: Text, refused_at: Moment }

// For the preview of a batch.
export query keepers(staff: Staff, db: State, folder_ids: List<Text>) -> List<UnmailedKeeper> {
  viewer = access.staff_viewer(db, staff)
  Set.of(folder_ids).into_list().flat_map(id => keepers_of(db, viewer, id))
}

pub fn keepers_of(db: State, viewer: Viewer, folder_id: Str) -> List<UnmailedKeeper> {
  if not access.may_know_who_is_unmailed(viewer) { return [] }
  refusals = db.unmailed.all().under(folder_id).to_list()
  refusals.map(((key, refusal)) => {
    UnmailedKeeper { folder_id, address: key.1, name: refusal.name, refused_at: refusal.at }
  })
}
