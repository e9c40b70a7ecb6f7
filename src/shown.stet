// A folder as the page gets it.
import json { Json }
import time
import ../share/space { Space }
import ../share/status { Status }
import ./access
import ./access { Action, Viewer }
import ./folder { Description, Folder }
import ./state { State }
import ./trail { Move, Note, Standing, Step, Trail, standing_after }
import ./unmailed { UnmailedKeeper }

// What helps someone to recognize a folder, apart from its path.
pub data Details { size: Space, description: Description = "", last_used: time.Date? = none }

// All that a decision about a folder depends on. The page passes this back in place of an id, and
// is refused if any of it has changed. A trail only grows, so its length stands for it.
pub data Version { id: Text, path: Text, details: Details, step_count: Int }

// An import takes a fingerprint of these.
pub Details is Json
pub Version is Json

pub data ShownStep {
  by: Text,  // This is only a name, since people on a trail needn't learn the addresses of staff.
  at: Moment,
  move: Move,
  note: Note,
  is_dead_end: Bool,
  is_about_self: Bool,
  disabled_keeper: Text?,  // The name of the keeper whom this step overruled.
}

pub data ShownFolder {
  version: Version,
  status: Status,
  standing: Standing,
  steps: List<ShownStep>,
  allowed: List<Action>,  // Staff may also redirect if `folders.is_keeper_disabled` says so.
  is_answer_final: Bool,
  unmailed_keepers: List<UnmailedKeeper>,
}

// A folder in someone's list of questions. It has only the step that brought the question to them.
pub data Question { version: Version, standing: Standing, latest: ShownStep }

pub fn Details.new(saved: Folder) -> Details {
  Details {
    size: Space { megabytes: saved.megabytes },
    description: saved.description,
    last_used: saved.last_used,
  }
}

pub fn Version.new(id: Str, saved: Folder) -> Version {
  Version { id, path: "{saved.path}", details: Details(saved), step_count: saved.trail.steps.size }
}

// For claims: whether this is the folder as it is now.
pub spec fn Version.describes(self, saved: Folder) -> Bool {
  @path == saved.path.spelling
    and @details.size.megabytes == saved.megabytes
    and @details.description == saved.description
    and @details.last_used == saved.last_used
    and @step_count == saved.trail.steps.size
}

pub fn ShownStep.new(earlier: [Step], step: Step) -> ShownStep {
  Step { by, at, move, note } = step
  ShownStep {
    by: by.name,
    at,
    move,
    note,
    is_dead_end: standing_after(earlier, step) is :orphaned,
    is_about_self: step.subject()?.email == by.email,
    disabled_keeper: disabled_keeper(earlier, step),
  }
}

pub fn ShownStep.latest(trail: Trail) -> ShownStep {
  ShownStep(trail.steps[..trail.steps.size - 1], trail.latest())
}

// The rules let a question follow "keep it" only while the keeper's account is disabled.
fn disabled_keeper(earlier: [Step], step: Step) -> Text? {
  previous = try earlier.last()
  if previous.move is :keep and step.move is :ask(_) { previous.by.name } else { none }
}

// For claims: whether this has the folder's details, its standing and all of its steps, in order.
pub spec fn ShownFolder.shows(self, saved: Folder) -> Bool {
  @version.describes(saved)
    and (@status, @standing) == (saved.trail.status(), saved.trail.standing())
    and @steps.size == saved.trail.steps.size
    and every i, step in saved.trail.steps { @steps[i].shows(step) }
}

pub spec fn ShownStep.shows(self, step: Step) -> Bool {
  (@by, @at, @move, @note) == (step.by.name, step.at, step.move, step.note)
}

pub fn Question.new(id: Str, saved: Folder) -> Question {
  trail = saved.trail
  Question {
    version: Version(id, saved),
    standing: trail.standing(),
    latest: ShownStep.latest(trail),
  }
}

pub fn ShownFolder.new(db: State, viewer: Viewer, id: Str, saved: Folder) -> ShownFolder {
  claim result.version.id == id and result.shows(saved)
  claim result.allowed.has(:answer) == (saved.trail.asked() == viewer.person.email)

  steps = saved.trail.steps
  ShownFolder {
    version: Version(id, saved),
    status: saved.trail.status(),
    standing: saved.trail.standing(),
    steps: List.filled_by(steps.size, i => ShownStep(steps[..i], steps[i])),
    allowed: access.allowed(viewer, saved.trail),
    is_answer_final: access.is_answer_final(viewer, saved.trail),
    unmailed_keepers: unmailed.keepers_of(db, viewer, id),
  }
}
