// How much space has each status.
import ../share/status { Status }
import ./folder { Folder }
import ./outline { Outline }

pub data Tally { folders: Int = 0, megabytes: Int = 0 }

pub data Totals {
  claimed: Tally = Tally {},
  released: Tally = Tally {},
  waiting: Tally = Tally {},
  orphaned: Tally = Tally {},
}

pub fn add_up(folders: [Outline]) -> Totals {
  claim every status: Status {
    result.of(status).folders == folders.count(it => it.standing.status() == status)
      and result.of(status).megabytes
        == folders.sum(it => if it.standing.status() == status { it.megabytes } else { 0 })
  }

  var totals = Totals {}
  for folder in folders {
    match folder.standing.status() {
      :claimed => totals.claimed.add(folder)
      :released => totals.released.add(folder)
      :waiting => totals.waiting.add(folder)
      :orphaned => totals.orphaned.add(folder)
    }
  }

  totals
}

fn Tally.add(edit self, folder: Outline) {
  @folders += 1
  @megabytes += folder.megabytes
}

spec fn Totals.of(self, status: Status) -> Tally {
  match status {
    :claimed => @claimed
    :released => @released
    :waiting => @waiting
    :orphaned => @orphaned
  }
}

pub spec fn Totals.are_totals_of(self, folders: [Folder]) -> Bool {
  // Each status has just the folders whose trails give them that status.
  @claimed.is_tally_of(folders, :claimed)
    and @released.is_tally_of(folders, :released)
    and @waiting.is_tally_of(folders, :waiting)
    and @orphaned.is_tally_of(folders, :orphaned)
    // No space is left out or counted twice.
    and @claimed.megabytes + @released.megabytes + @waiting.megabytes + @orphaned.megabytes
      == folders.sum(saved => saved.megabytes)
}

spec fn Tally.is_tally_of(self, folders: [Folder], status: Status) -> Bool {
  @folders == folders.count(saved => saved.trail.status() == status)
    and @megabytes
      == folders.sum(saved => if saved.trail.status() == status { saved.megabytes } else { 0 })
}
