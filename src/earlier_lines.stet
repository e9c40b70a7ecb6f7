// The lines of a sheet that have counted so far, so that a later one can't count the same space.
import sorted { SortedMap }
import ../share/folder_path { FolderPath }

pub type EarlierLines { numbers: SortedMap<Text, Int> = SortedMap.new() }  // by path

pub fn EarlierLines.new() -> EarlierLines { EarlierLines {} }

pub fn EarlierLines.add(edit self, path: FolderPath, number: Int) {
  _ = @numbers.put(path.spelling, number)
}

pub spec fn EarlierLines.has(self, spelling: Str) -> Bool { @numbers.has(spelling) }

// Says which line has this path, if one does.
pub fn EarlierLines.repeat(self, path: FolderPath) -> Text? {
  "This folder is also on line {try @numbers.get(path.spelling)}."
}

// Says which line shares space with this path, if one does. If it contains several, that's the one
// whose path sorts first.
pub fn EarlierLines.clash(self, path: FolderPath) -> Text? {
  claim (result is none) == every other: FolderPath {
    if @has(other.spelling) { folder_path.are_apart(path, other) }
  }

  if @repeat(path) is some(reason) { return reason }
  if path.ancestors().first_where(ancestor => @numbers.has(ancestor)) is some(outer) {
    return "This is inside the folder on line {try @numbers.get(outer)}."
  }

  var within = sorted.with_prefix(@numbers.iter(), "{path.spelling}/")
  "This contains the folder on line {(try within.next()).value}."
}
