// The overruled keepers whose mail the relay refused, so that staff can reach them another way.
import server/backend { Staff }
import ./access
import ./access { Viewer }
import ./overruling { Overruling }
import ./state { RefusedMail, State }

// `label` is what staff are shown, as in "Bo (bo@example.com)".
pub data UnmailedKeeper { folder_id: Text, address: Text, label: Text, refused_at: Moment }

// Marks each folder that a refused mail was about.
pub fn record(edit db: State, notice: Overruling, now: Moment) {
  for id in folders_of(db, notice) {
    db.unmailed.put((id, notice.keeper), RefusedMail { name: notice.keeper_name, at: now })
  }
}

// For the preview of a batch.
export query keepers(staff: Staff, db: State, folder_ids: List<Text>) -> List<UnmailedKeeper> {
  viewer = access.staff_viewer(db, staff)
  Set.of(folder_ids).into_list().flat_map(id => keepers_of(db, viewer, id))
}

pub fn keepers_of(db: State, viewer: Viewer, folder_id: Str) -> List<UnmailedKeeper> {
  if not access.may_know_who_is_unmailed(viewer) { return [] }
  refusals = db.unmailed.all().under(folder_id).to_list()
  refusals.map(((key, refusal)) => {
    (address, refused_at) = (key.1, refusal.at)
    UnmailedKeeper { folder_id, address, label: label_for(refusal.name, address), refused_at }
  })
}

// ## Mail that an older build queued
// Before the app had this warning, a job had neither its folders' ids nor its keeper's name. Such a
// job may still be waiting for the relay, or have been refused since. Only these allow for that.

fn folders_of(db: State, notice: Overruling) -> List<Text> {
  if not notice.folder_ids.is_empty() { return notice.folder_ids }

  // That build wrote each line as "/p/a (1 TB)". Today's letters can be reworded without this.
  notice.largest.filter_map(line => db.folder_at(line.cut_last('(').0.trim()))
}

fn label_for(name: Str, address: Str) -> Text {
  if name == "" { address } else { "{name} ({address})" }
}
