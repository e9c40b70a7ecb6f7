test "a folder has one spelling" {
  expect tidy(each("/projects/ocean", " /projects/ocean/ ", "//projects/./ocean"))
    == "/projects/ocean"
}

test "a path is refused unless it plainly names a folder" {
  expect tidy(each("", "/", "projects/ocean", "/projects/../etc", "/a\nb", "/ocean /")) is none
}

test "a tidy path reads back unchanged" (rest: Text) {
  spelling = tidy("/{rest}") else return
  expect tidy(spelling) == spelling
}

expect FolderPath.read("/projects/océan/2019")?.ancestors() == ["/projects", "/projects/océan"]
