// How the survey stands, for the help desk.
import server/backend { Staff }
import ./access
import ./access { Viewer }
import ./folder { Folder }
import ./outline { Outline }
import ./shown { ShownStep }
import ./state { State }
import ./summary { Summary }
import ./totals { Totals }
import ./trail { Standing }

// The largest few of some folders, and how many there are in all.
pub data Shortlist { largest: List<Summary>, count: Int, megabytes: Int }

// The latest step on one folder's trail.
pub data News { key id: Text, path: Text, step: ShownStep }

pub data Overview { totals: Totals, orphans: Shortlist, to_delete: Shortlist, news: List<News> }

const shortlist_size = 5

export query get(staff: Staff, db: State) -> Overview {
  claim succeeds and result.totals.are_totals_of(db.listed())
  claim succeeds and result.orphans.is_drawn_from(db, saved => saved.trail.standing() is :orphaned)

  // Staff act on this list, so it has only folders whose last step is that they can go.
  claim succeeds
    and result.to_delete.is_drawn_from(db, saved => saved.trail.latest().move is :release)

  viewer = access.staff_viewer(db, staff)
  folders = access.visible_folders(db, viewer)
  tallies = totals.add_up(folders)
  proof totals.hold_for_folders(tallies, folders, db.listed())
  Overview {
    totals: tallies,
    orphans: shortlist(db, viewer, folders, it => it is :orphaned),
    to_delete: shortlist(db, viewer, folders, it => it is :released(_)),
    news: latest_news(db, viewer, folders),
  }
}

fn shortlist(
  db: State,
  viewer: Viewer,
  folders: [Outline],
  is_wanted: fn(Standing) -> Bool,
) -> Shortlist {
  proved require outline.are_of(folders, db.listed())
  proved require every it in folders { db.folder(it.id)?.trail.standing() == it.standing }
  claim result.is_drawn_from(db, saved => is_wanted(saved.trail.standing()))

  proof outline.add_up_alike(folders, db.listed(), is_wanted)
  wanted = folders.filter(it => is_wanted(it.standing)).sorted_by(it => -it.megabytes)
  Shortlist {
    largest: summary.of_each(db, viewer, wanted[..min(wanted.size, shortlist_size)]),
    count: wanted.size,
    megabytes: wanted.sum(it => it.megabytes),
  }
}

spec fn Shortlist.is_drawn_from(self, db: State, is_wanted: fn(Folder) -> Bool) -> Bool {
  @count == db.listed().count(is_wanted)
    and @megabytes == db.listed().sum(saved => if is_wanted(saved) { saved.megabytes } else { 0 })
    and every row in @largest {
      db.folder(row.id) is some(saved) and is_wanted(saved) and row == Summary(row.id, saved)
    }
}

// A first question isn't news, or an import would crowd out the answers.
fn latest_news(db: State, viewer: Viewer, folders: [Outline]) -> List<News> {
  var moved = folders.filter(it => it.step_count > 1)
  moved.sort_by(it => it.moved_at)
  moved.reverse()
  moved.truncate(shortlist_size)
  moved.map(it => News {
    id: it.id,
    path: "{it.path}",
    step: access.look_at(db, viewer, it.id, saved => ShownStep.latest(saved.trail)),
  })
}
