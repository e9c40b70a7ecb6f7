// Whether a folder would share space with one that's listed. The form and the import both ask here.
part of state

// How a path stands to the listed folder that has this id.
pub type Overlap = same(id: Text) | inside(id: Text) | contains(id: Text)

pub spec fn State.lists_no_space_twice(self) -> Bool {
  every id: Text {
    every other_id: Text {
      if id != other_id and @folder(id) is some(one) and @folder(other_id) is some(other) {
        are_apart(one.path, other.path)
      }
    }
  }
}

pub proof fn new_state_lists_no_space_twice() { claim State {}.lists_no_space_twice() }

pub spec fn State.has_room_for(self, path: FolderPath) -> Bool {
  every id: Text {
    if @folder(id) is some(saved) { are_apart(path, saved.path) }
  }
}

pub fn State.overlap(self, path: FolderPath) -> Overlap? {
  claim (result is none) == @has_room_for(path)
  claim if result is some(:same(id) | :inside(id) | :contains(id)) { @folder(id) is not none }

  if @folder_at(path.spelling) is some(id) { return :same(id) }
  if @folder_around(path) is some(id) { return :inside(id) }
  :contains(try @folder_within(path))
}

pub fn State.folder_at(self, spelling: Str) -> Text? {
  claim if result is some(id) { @folder(id)?.path.spelling == spelling }
  claim if result is none {
    every id: Text { @folder(id)?.path.spelling != spelling }
  }

  @folders.find(it => it.path, spelling)?.0
}

fn State.folder_around(self, path: FolderPath) -> Text? {
  claim if result is some(id) {
    @is_around(id, path)
  } else {
    every id: Text { not @is_around(id, path) }
  }

  path.ancestors().filter_map(ancestor => @folder_at(ancestor)).first()
}

fn State.folder_within(self, path: FolderPath) -> Text? {
  claim if result is some(id) {
    @is_within(id, path)
  } else {
    every id: Text { not @is_within(id, path) }
  }

  prefix = "{path.spelling}/"
  ids = @folders.all_by(it => it.path).with_prefix(prefix).limit(1).keys()
  prove every id: Text {
    if @folder(id) is some(saved) and saved.path.spelling.starts_with(prefix) { ids.size > 0 }
  }

  ids.first()
}

spec fn State.is_around(self, id: Str, path: FolderPath) -> Bool {
  @folder(id) is some(saved) and is_inside(path.spelling, saved.path.spelling)
}

spec fn State.is_within(self, id: Str, path: FolderPath) -> Bool {
  @folder(id) is some(saved) and is_inside(saved.path.spelling, path.spelling)
}
