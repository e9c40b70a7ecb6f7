// How much space has each status.
import ../share/status { Status }
import ./folder { Folder }
import ./outline { Outline }

pub data Tally { folders: Int = 0, megabytes: Int = 0 }

pub data Totals {
  claimed: Tally = Tally {},
  released: Tally = Tally {},
  waiting: Tally = Tally {},
  orphaned: Tally = Tally {},
}

pub fn add_up(folders: [Outline]) -> Totals {
  claim every status in Status.all { result.of(status).counts(folders, status) }

  var totals = Totals {}
  for folder in folders {
    match folder.standing.status() {
      :claimed => totals.claimed.add(folder)
      :released => totals.released.add(folder)
      :waiting => totals.waiting.add(folder)
      :orphaned => totals.orphaned.add(folder)
    }
  }

  totals
}

fn Tally.add(edit self, folder: Outline) {
  @folders += 1
  @megabytes += folder.megabytes
}

spec fn Tally.counts(self, folders: [Outline], status: Status) -> Bool {
  @folders == folders.count(it => it.standing.status() == status)
    and @megabytes
      == folders.sum(it => if it.standing.status() == status { it.megabytes } else { 0 })
}

// Totals that were added up from outlines are those of the folders themselves.
pub proof fn hold_for_folders(totals: Totals, outlines: [Outline], folders: [Folder]) {
  require outline.are_of(outlines, folders)
  require every status in Status.all { totals.of(status).counts(outlines, status) }
  claim totals.are_totals_of(folders)

  outline.add_up_alike(outlines, folders, it => it.status() == :claimed)
  outline.add_up_alike(outlines, folders, it => it.status() == :released)
  outline.add_up_alike(outlines, folders, it => it.status() == :waiting)
  outline.add_up_alike(outlines, folders, it => it.status() == :orphaned)
  prove totals.claimed.is_tally_of(folders, :claimed)
  prove totals.released.is_tally_of(folders, :released)
  prove totals.waiting.is_tally_of(folders, :waiting)
  prove totals.orphaned.is_tally_of(folders, :orphaned)
}

spec fn Totals.of(self, status: Status) -> Tally {
  match status {
    :claimed => @claimed
    :released => @released
    :waiting => @waiting
    :orphaned => @orphaned
  }
}

pub spec fn Totals.are_totals_of(self, folders: [Folder]) -> Bool {
  // Each status has just the folders whose trails give them that status.
  @claimed.is_tally_of(folders, :claimed)
    and @released.is_tally_of(folders, :released)
    and @waiting.is_tally_of(folders, :waiting)
    and @orphaned.is_tally_of(folders, :orphaned)
    // No space is left out or counted twice.
    and @claimed.megabytes + @released.megabytes + @waiting.megabytes + @orphaned.megabytes
      == folders.sum(saved => saved.megabytes)
}

spec fn Tally.is_tally_of(self, folders: [Folder], status: Status) -> Bool {
  @folders == folders.count(saved => saved.trail.status() == status)
    and @megabytes
      == folders.sum(saved => if saved.trail.status() == status { saved.megabytes } else { 0 })
}
