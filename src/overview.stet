// How the survey stands, for the help desk.
import server/backend { Staff }
import ./access
import ./folder { Folder }
import ./shown { ShownStep }
import ./state { State }
import ./summary { Summary }
import ./totals { Totals }

// The largest few of some folders, and how many there are in all.
pub data Shortlist { largest: List<Summary>, count: Int, megabytes: Int }

// The latest step on one folder's trail.
pub data News { key id: Text, path: Text, step: ShownStep }

pub data Overview { totals: Totals, orphans: Shortlist, to_delete: Shortlist, news: List<News> }

const shortlist_size = 5

export query get(staff: Staff, db: State) -> Overview {
  claim succeeds and result.totals.are_totals_of(db.listed())
  claim succeeds and result.orphans.is_drawn_from(db, saved => saved.trail.standing() is :orphaned)

  // Staff act on this list, so it has only folders whose last step is that they can go.
  claim succeeds
    and result.to_delete.is_drawn_from(db, saved => saved.trail.latest().move is :release)

  folders = access.all_folders(db, staff)
  Overview {
    totals: totals.add_up(folders.map(((_, saved)) => saved)),
    orphans: shortlist(folders, saved => saved.trail.standing() is :orphaned),
    to_delete: shortlist(folders, saved => saved.trail.standing() is :released(_)),
    news: latest_news(folders),
  }
}

fn shortlist(folders: [(Text, Folder)], is_wanted: fn(Folder) -> Bool) -> Shortlist {
  spec all = folders.map(((_, saved)) => saved)
  claim result.count == all.count(is_wanted)
  claim result.megabytes == all.sum(saved => if is_wanted(saved) { saved.megabytes } else { 0 })
  claim every row in result.largest {
    any (id, saved) in folders { is_wanted(saved) and row == Summary(id, saved) }
  }

  wanted =
    folders.filter(((_, saved)) => is_wanted(saved)).sorted_by(((_, saved)) => -saved.megabytes)
  Shortlist {
    largest: wanted[..min(wanted.size, shortlist_size)].map(((id, saved)) => Summary(id, saved)),
    count: wanted.size,
    megabytes: wanted.sum(((_, saved)) => saved.megabytes),
  }
}

spec fn Shortlist.is_drawn_from(self, db: State, is_wanted: fn(Folder) -> Bool) -> Bool {
  @count == db.listed().count(is_wanted)
    and @megabytes == db.listed().sum(saved => if is_wanted(saved) { saved.megabytes } else { 0 })
    and every row in @largest {
      db.folder(row.id) is some(saved) and is_wanted(saved) and row == Summary(row.id, saved)
    }
}

// A first question isn't news, or an import would crowd out the answers.
fn latest_news(folders: [(Text, Folder)]) -> List<News> {
  var moved = folders.filter(((_, saved)) => saved.trail.steps.size > 1)
  moved.sort_by(((_, saved)) => saved.trail.latest().at)
  moved.reverse()
  moved.truncate(shortlist_size)
  moved.map(((id, saved)) => {
    steps = saved.trail.steps
    News {
      id,
      path: "{saved.path}",
      step: ShownStep(steps[..steps.size - 1], saved.trail.latest()),
    }
  })
}
