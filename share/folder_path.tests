test "a folder has one spelling" {
  expect tidy(each("/projects/ocean", " /projects/ocean/ ", "//projects/./ocean"))
    == "/projects/ocean"
}

test "a path is refused unless it plainly names a folder" {
  expect tidy(each("", "/", "projects/ocean", "/projects/../etc", "/a\nb", "/ocean /")) is none
}

test "a tidy path reads back unchanged" (rest: Text) {
  spelling = tidy("/{rest}") else return
  expect tidy(spelling) == spelling
}

type Piece = slash | dot | letter | space

table Piece.text(self) -> Str {
  :slash  => "/"
  :dot    => "."
  :letter => "a"
  :space  => " "
}

// The proof that no space is listed twice compares spellings, so it rests on this.
test "a spelling has just the names that were typed, with one slash before each" (
  pieces: List<Piece>,
) {
  typed = "/" + pieces.map(piece => piece.text()).join("")
  names = typed.trim().split('/').list().filter(name => name != "" and name != ".")
  is_refused = names.is_empty() or names.has("..") or names.last()?.ends_with(" ") == true
  expect tidy(typed) == (if is_refused { none } else { some("/" + names.join("/")) })
}

expect tidy("/x".repeat(500)) is not none and tidy("/x".repeat(500) + "y") is none
expect FolderPath.read("/projects/océan/2019")?.ancestors() == ["/projects", "/projects/océan"]
