// Other writers wait while a batch is saved, so a larger one has to come in parts.
const max_folders = 5_000

// Says why this many folders can't be one batch, if they can't.
pub fn refusal(folders: Int) -> Text? {
  if folders <= max_folders { return none }
  (limit, chosen) = (max_folders.with_commas(), folders.with_commas())
  "A batch can have up to {limit} folders, and you've chosen {chosen}."
}
