// Where a folder is. Each folder has only one spelling, so that it can't be listed twice.
import unicode

// It starts with a slash and doesn't end with one, as in "/projects/ocean".
pub type FolderPath { pub readonly spelling: Text }
  claim not @spelling.is_empty()

pub FolderPath is Shown {
  fn text(self) -> Text { "{@spelling}" }
}

pub FolderPath is FromText {
  misfit = "must be a full path, such as /projects/ocean"

  fn read(text: Str) -> FolderPath? { FolderPath { spelling: try tidy(text) } }
}

// Whether the first path is somewhere below the second.
pub spec fn is_inside(inner: [u8], outer: [u8]) -> Bool {
  outer.size < inner.size and inner[..outer.size] == outer and inner[outer.size] == '/'
}

// Whether no file can be in both folders.
pub spec fn are_apart(a: FolderPath, b: FolderPath) -> Bool {
  a != b and not is_inside(a.spelling, b.spelling) and not is_inside(b.spelling, a.spelling)
}

// The folders that this one is inside, outermost first.
pub fn FolderPath.ancestors(self) -> List<Text> {
  claim every outer: Text {
    result.has(outer) == (outer != "" and is_inside(@spelling, outer))
  }

  var found = List<Text>()
  for end in 1..@spelling.size {
    if @spelling[end] == '/' { found.push(@spelling[..end]) }
  }

  found
}

const max_bytes = 1_000

// Drops the slashes and dots that change nothing. A ".." is refused, since only the file system
// knows where it leads.
fn tidy(text: Str) -> Text? {
  typed = unicode.trim(text)
  if not typed.starts_with("/") or typed.size > max_bytes { return none }
  if typed.bytes.any(byte => byte < ' ') { return none }

  var spelling = ""
  for part in typed.split('/') {
    if part == ".." { return none }
    if part != "" and part != "." { spelling.add("/{part}") }
  }

  if spelling.is_empty() or unicode.trim(spelling) != spelling { none } else { spelling }
}
