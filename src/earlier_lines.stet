// The lines of a sheet that have counted so far, so that a later one can't count the same space.
import sorted { SortedMap }
import ../share/folder_path { FolderPath, is_inside }

pub type EarlierLines { numbers: SortedMap<Text, Int> = SortedMap.new() }  // by path
  claim @numbers.is_valid() and not @numbers.has("")

pub fn EarlierLines.new() -> EarlierLines { EarlierLines {} }

pub fn EarlierLines.add(edit self, path: FolderPath, number: Int) {
  claim every spelling: Text {
    @has(spelling) == ((old self).has(spelling) or spelling == path.spelling)
  }

  _ = @numbers.put(path.spelling, number)
}

pub spec fn EarlierLines.has(self, spelling: Str) -> Bool { @numbers.has(spelling) }

// Says which line has this path, if one does.
pub fn EarlierLines.repeat(self, path: FolderPath) -> Text? {
  "This folder is also on line {try @numbers.get(path.spelling)}."
}

// Says which line shares space with this path, if one does. If it contains several, that's the one
// whose path sorts first.
pub fn EarlierLines.clash(self, path: FolderPath) -> Text? {
  claim (result is none) == every other: Text {
    if @has(other) {
      other != path.spelling
        and not is_inside(path.spelling, other)
        and not is_inside(other, path.spelling)
    }
  }

  if @repeat(path) is some(reason) { return reason }
  if path.ancestors().first_where(ancestor => @numbers.has(ancestor)) is some(outer) {
    return "This is inside the folder on line {try @numbers.get(outer)}."
  }

  prefix = "{path.spelling}/"
  var within = sorted.with_prefix(@numbers.iter(), prefix)
  prove every spelling: Text {
    if @has(spelling) and spelling.starts_with(prefix) { within.entries().size > 0 }
  }

  proof prefix_only_narrows(@numbers.entries(), prefix)
  inner = try within.next()
  prove @has(inner.key) and inner.key.starts_with(prefix)
  "This contains the folder on line {inner.value}."
}

// So the entry that `clash` finds by a prefix is an earlier line's, and is inside the path.
proof fn prefix_only_narrows(all: [sorted.Entry<Text, Int>], prefix: Str) {
  claim every entry in sorted.entries_with_prefix(all, prefix) {
    all.has(entry) and entry.key.starts_with(prefix)
  }

  if all.size > 0 { prefix_only_narrows(all[1..], prefix) }
}
