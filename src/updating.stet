// What a line of an import does to a folder that's already listed.
import codec
import fields
import json { Json }
import sha256
import time
import ../share/space { Space }
import ./folder { Folder }
import ./sheet { Scan }
import ./shown { Details, Version }

// All that an import can change about a listed folder.
pub data Figures { size: Space, last_used: time.Date? }

pub Figures is fields.Fields
pub Figures is Json

// `seen` is the folder before the update.
pub data Update { seen: Version, after: Figures }

pub Update is Json

pub fn Update.new(id: Str, saved: Folder, scan: Scan) -> Update {
  last_used = if scan.last_used is none { saved.last_used } else { scan.last_used }
  Update { seen: Version(id, saved), after: Figures { size: scan.size, last_used } }
}

pub fn Update.before(self) -> Figures {
  Figures { size: @seen.details.size, last_used: @seen.details.last_used }
}

pub fn Update.new_details(self) -> Details {
  Details { ..@seen.details, size: @after.size, last_used: @after.last_used }
}

// The page sends this back in place of the updates, which wouldn't fit in a request beside the
// largest sheet.
pub fn fingerprint(updates: List<Update>) -> Text { codec.hex(sha256.sha256(json.encode(updates))) }
