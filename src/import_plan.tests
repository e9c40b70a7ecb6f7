import ./access { viewer_named }
import ./state { state_with }

fn planned(text: Str, on_list: [Text] = []) -> List<Planned> {
  Plan(state_with(on_list), viewer_named("desk", true), text, is_updating: false).lines
}

test "a line that names whoever imports it leaves its path free for a later line" {
  text = "path,size,email\n/a,1G,desk@example.com\n/a,1G,ann@example.com"
  lines = planned(text)
  expect lines.map(line => line.outcome is :ready(_)) == [false, true]
}

type Part = a | ab | b
type Parts = List<Part> where 1 <= it.size <= 3

fn path_of(parts: [Part]) -> Text { parts.map(part => "/{part.name}").join("") }

fn share_space(one: [Part], other: [Part]) -> Bool {
  depth = min(one.size, other.size)
  one[..depth] == other[..depth]
}

test "a line is skipped just when it shares space with a listed folder or a good line" (
  on_list: Parts,
  on_sheet: List<Parts>,
) {
  var counted: List<Parts> = [on_list]
  text = "path,size,email\n" + on_sheet.map(parts => "{path_of(parts)},1G,a@b.org\n").join("")
  lines = planned(text, on_list: [path_of(on_list)])
  expect lines.size == on_sheet.size
  for i, parts in on_sheet {
    has_room = not counted.any(other => share_space(parts, other))
    expect (lines[i].outcome is :ready(_)) == has_room
    if has_room { counted.push(parts) }
  }
}

test "a folder that contains several earlier ones names the line whose path sorts first" {
  paths = ["/a/z", "/a/b/c", "/a-b", "/a/b-c", "/a"]
  text = "path,size,email\n" + paths.map(path => "{path},1G,a@b.org\n").join("")
  lines = planned(text)
  expect lines[4].outcome == :refused("This contains the folder on line 5.")
}
