// How the survey stands, for the help desk.
import server/backend { Staff }
import ./access
import ./folder { Folder }
import ./shown { ShownStep }
import ./state { State }
import ./summary { Summary }
import ./totals { Totals }

// The largest few of some folders, and how many there are in all.
pub data Shortlist { largest: List<Summary>, count: Int, megabytes: Int }

// The latest step on one folder's trail.
pub data News { key id: Text, path: Text, step: ShownStep }

pub data Overview { totals: Totals, orphans: Shortlist, to_delete: Shortlist, news: List<News> }

const shortlist_size = 5

export query get(staff: Staff, db: State) -> Overview {
  folders = access.all_folders(db, staff)
  Overview {
    totals: totals.add_up(folders.map(((_, saved)) => saved)),
    orphans: shortlist(folders, saved => saved.trail.standing() is :orphaned),
    to_delete: shortlist(folders, saved => saved.trail.standing() is :released(_)),
    news: latest_news(folders),
  }
}

fn shortlist(folders: [(Text, Folder)], is_wanted: fn(Folder) -> Bool) -> Shortlist {
  wanted =
    folders.filter(((_, saved)) => is_wanted(saved)).sorted_by(((_, saved)) => -saved.megabytes)
  Shortlist {
    largest: wanted[..min(wanted.size, shortlist_size)].map(((id, saved)) => Summary(id, saved)),
    count: wanted.size,
    megabytes: wanted.sum(((_, saved)) => saved.megabytes),
  }
}

// A first question isn't news, or an import would crowd out the answers.
fn latest_news(folders: [(Text, Folder)]) -> List<News> {
  var moved = folders.filter(((_, saved)) => saved.trail.steps.size > 1)
  moved.sort_by(((_, saved)) => saved.trail.latest().at)
  moved.reverse()
  moved.truncate(shortlist_size)
  moved.map(((id, saved)) => {
    steps = saved.trail.steps
    News {
      id,
      path: "{saved.path}",
      step: ShownStep(steps[..steps.size - 1], saved.trail.latest()),
    }
  })
}
