// Plain values for any test.
import email { Email }
import time
import ../../share/folder_path { FolderPath }
import ../../share/person { Person }
import ../../share/space { Space }
import ../listing { NewFolder }
import ../shown { Details }
import ../trail { Move, Step, Trail }

// Ann's address is ann@example.com, as it is in the scenes.
pub fn person(name: Str) -> Person {
  Person { name, email: Email.read("{name}@example.com") else panic("not an address") }
}

pub fn step_by(name: Str, move: Move) -> Step {
  Step { by: person(name), at: Moment.epoch(), move }
}

// The help desk asks the first of these people, and each refers the question to the next.
pub fn passed_along(names: [Str]) -> Trail {
  var trail = Trail { steps: [step_by("desk", :ask(person(names[0])))] }
  for i in 1..names.size {
    trail = trail.then(step_by(names[i - 1], :refer(person(names[i]))))
  }

  trail
}

pub fn details(size: Str, description: Str = "", last_used: Str = "") -> Details {
  Details { size: Space.read(size) else never, description, last_used: time.Date.read(last_used) }
}

pub fn new_folder(path: Str, last_user: Str = "ann", size: Str = "1 TB") -> NewFolder {
  NewFolder {
    path: FolderPath.read(path) else panic("not a path"),
    details: details(size),
    last_user: person(last_user),
  }
}
