// How much space has each status.
import ../share/status { Status }
import ./folder { Folder }

pub data Tally { folders: Int = 0, megabytes: Int = 0 }

pub data Totals {
  claimed: Tally = Tally {},
  released: Tally = Tally {},
  waiting: Tally = Tally {},
  orphaned: Tally = Tally {},
}

pub fn add_up(folders: [Folder]) -> Totals {
  claim result.are_totals_of(folders)

  var totals = Totals {}
  for saved in folders {
    match saved.trail.status() {
      :claimed => totals.claimed.add(saved)
      :released => totals.released.add(saved)
      :waiting => totals.waiting.add(saved)
      :orphaned => totals.orphaned.add(saved)
    }
  }

  totals
}

fn Tally.add(edit self, saved: Folder) {
  @folders += 1
  @megabytes += saved.megabytes
}

pub spec fn Totals.are_totals_of(self, folders: [Folder]) -> Bool {
  // Each status has just the folders whose trails give them that status.
  @claimed.is_tally_of(folders, :claimed)
    and @released.is_tally_of(folders, :released)
    and @waiting.is_tally_of(folders, :waiting)
    and @orphaned.is_tally_of(folders, :orphaned)
    // No space is left out or counted twice.
    and @claimed.megabytes + @released.megabytes + @waiting.megabytes + @orphaned.megabytes
      == folders.sum(saved => saved.megabytes)
}

spec fn Tally.is_tally_of(self, folders: [Folder], status: Status) -> Bool {
  @folders == folders.count(saved => saved.trail.status() == status)
    and @megabytes
      == folders.sum(saved => if saved.trail.status() == status { saved.megabytes } else { 0 })
}
