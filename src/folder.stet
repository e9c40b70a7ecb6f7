// A folder, as it's saved.
import time
import ../share/folder_path { FolderPath }
import ../share/space { Megabytes }
import ./trail { Trail }

pub type Description = Text where it.char_count() <= 300, "Keep the description to 300 characters."

pub data Folder {
  path: FolderPath,
  megabytes: Megabytes,
  description: Description = "",
  last_used: time.Date? = none,
  trail: Trail,
}

// All of a folder that staff can correct.
pub data SavedDetails { megabytes: Megabytes, description: Description, last_used: time.Date? }

pub fn Folder.details(self) -> SavedDetails {
  // The rule that a correction says truly what changed rests on this.
  claim (result.megabytes, result.description, result.last_used)
    == (@megabytes, @description, @last_used)

  SavedDetails { megabytes: @megabytes, description: @description, last_used: @last_used }
}
