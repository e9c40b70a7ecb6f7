// These tests break each rule in `State.rules` on purpose. The mutations never do, so nothing else
// would notice if a rule were weakened or removed.
import time
import ./helpers/values { passed_along, person, step_by }
import ./trail { Correction, Move, Trail }

// The folder at /a has the id "id of /a". This isn't in helpers/, since only this module can make a
// State.
pub fn state_with(paths: [Text]) -> State {
  var db = State {}
  for path in paths {
    db.add_folder("id of {path}", ocean(passed_along(["ann"]), path))
  }

  db
}

fn account_of(name: Str) -> Account { Account { name, email: person(name).email } }

fn ocean(trail: Trail, path: Str = "/projects/ocean") -> Folder {
  Folder { path: FolderPath.read(path) else never, megabytes: 5, trail }
}

// Returns the rule that stops this edit, to a State whose one folder has this trail. Only "desk" is
// staff, and "" is a job.
fn broken_rule(
  trail: Trail,
  user_id: Str,
  make_edit: fn(edit State),
  disabled: Str? = none,
) -> Text? {
  var before = State {}
  for name in ["ann", "bo", "desk"] { before.accounts.put(name, account_of(name)) }
  before.save_folder("1", ocean(trail))

  role: Role = if user_id == "desk" { :staff } else { :member }
  var after = copy before, tx = saved_state.fake_tx(user_id, Moment.epoch(), role.rank())
  if disabled is some(name) {
    member = members.add_account(edit tx, "{name}@example.com", members.no_password(), database)
    members.disable(edit tx, member.id, members.allowed_by_app(), database)
  }

  make_edit(edit after)
  saved_state.run_rules(before, after, edit tx)
  tx.broken_rule.map(rule => Text(rule.text()))
}

fn broken_by_step(trail: Trail, user_id: Str, move: Move, disabled: Str? = none) -> Text? {
  broken_rule(
    trail,
    user_id,
    db => db.save_folder("1", ocean(trail.then(step_by(user_id, move)))),
    disabled,
  )
}

fn asking_bo() -> Trail { passed_along(["ann", "bo"]) }

test "only staff can set someone else's name" {
  expect broken_rule(asking_bo(), "bo", db => db.accounts.put("cy", account_of("cy")))
    == "only staff can set someone else's name"
}

test "nobody can take on another address" {
  expect broken_rule(asking_bo(), "ann", db => db.accounts.put("ann", account_of("bo")))
    == "an account's address is the one that it signs in with"
}

test "a trail isn't cut short, rewritten or added to in another's name" {
  forged = each(
    passed_along(["ann"]),
    passed_along(["ann", "cy"]),
    passed_along(["cy", "bo"]).then(step_by("desk", :ask(person("di")))),
    asking_bo().then(step_by("bo", :release)),
  )
  expect broken_rule(asking_bo(), each("desk", ""), db => db.save_folder("1", ocean(forged)))
    == "a trail only grows, by a step in the caller's name"
}

test "only the person being asked can answer" {
  move: Move = each(:keep, :refer(person("cy")))
  expect broken_by_step(asking_bo(), "bo", move) is none
  expect broken_by_step(asking_bo(), each("ann", "desk"), move)
    == "only the person being asked can answer"
  expect broken_by_step(passed_along(["ann", "bo", "ann"]), "ann", move)
    == "only the person being asked can answer"
}

test "nobody can put their own name to another's release" {
  expect broken_by_step(asking_bo().then(step_by("bo", :release)), each("ann", "desk"), :release)
    == "only the person being asked can answer"
}

test "a folder is released only by the person being asked" {
  expect broken_by_step(asking_bo(), "bo", :release) is none
  expect broken_by_step(asking_bo(), each("ann", "desk"), :release)
    == "a folder is released only when the person being asked says so"
}

test "a released folder has the details that it was let go with" {
  released = asking_bo().then(step_by("bo", :release))
  (was, user_id) = each((copy released, "desk"), (asking_bo(), "bo"))
  corrected = each(
    Folder { ..ocean(released), megabytes: 1 },
    Folder { ..ocean(released), description: "Junk" },
    Folder { ..ocean(released), last_used: time.Date.of(2001, 1, 1) },
  )
  expect broken_rule(was, user_id, db => db.save_folder("1", corrected))
    == "a released folder has the details that it was let go with"
}

// The folder grows from 5 MB to 9 MB, with this as the record of it.
fn broken_by_correction(trail: Trail, user_id: Str, correction: Correction) -> Text? {
  corrected = Folder { ..ocean(trail.then(step_by(user_id, :correct(correction)))), megabytes: 9 }
  broken_rule(trail, user_id, db => db.save_folder("1", corrected))
}

test "a correction is by staff, says what changed, and asks whoever let it go" {
  released = asking_bo().then(step_by("bo", :release))
  (before, after) =
    (ocean(released).details(), Folder { ..ocean(released), megabytes: 9 }.details())
  honest = Correction { releaser: person("bo"), before, after }
  expect broken_by_correction(released, "desk", honest) is none
  expect broken_by_correction(released, "bo", honest) == "only staff can do the help desk's work"

  rule = "a correction says what changed, and asks whoever let it go"
  forged = each(
    Correction { ..honest, releaser: person("desk") },
    Correction { ..honest, before: after },
    Correction { ..honest, after: before },
  )
  expect broken_by_correction(released, "desk", forged) == rule
  expect broken_by_correction(asking_bo().then(step_by("bo", :keep)), "desk", honest) == rule
}

test "only its giver can take back an answer, or undo a claim while they're enabled" {
  rule = "only its giver can take back an answer, or undo a claim while they're enabled"
  answered = asking_bo().then(step_by("bo", each(:keep, :release)))
  expect broken_by_step(answered, "bo", :take_back) is none
  expect broken_by_step(answered, each("ann", "desk"), :take_back) == rule
  expect broken_by_step(asking_bo(), "ann", :take_back) == rule
  expect broken_by_step(asking_bo().then(step_by("bo", :keep)), "desk", :ask(person("cy"))) == rule
}

test "a disabled keeper is overruled only by staff, with a question to someone else" {
  rule = "only its giver can take back an answer, or undo a claim while they're enabled"
  kept = asking_bo().then(step_by("bo", :keep))
  expect broken_by_step(kept, "desk", :ask(person("cy")), disabled: "bo") is none
  expect broken_by_step(kept, "desk", :ask(person("cy")), disabled: "ann") == rule
  expect broken_by_step(kept, "desk", each(:ask(person("bo")), :take_back), disabled: "bo") == rule
  expect broken_by_step(kept, "ann", :ask(person("cy")), disabled: "bo")
    == "only staff can do the help desk's work"
}

test "only a released folder is deleted, by staff, and that ends its trail" {
  released = asking_bo().then(step_by("bo", :release))
  expect broken_by_step(released, "desk", :delete) is none
  expect broken_by_step(released, "bo", :delete) == "only staff can do the help desk's work"
  expect broken_by_step(asking_bo(), "desk", :delete) is not none
  expect broken_by_step(released.then(step_by("desk", :delete)), "desk", :ask(person("cy")))
    == "only a released folder is deleted, which ends its trail"
}

test "staff never name themselves, in a redirect or in a folder's first question" {
  own = each("desk", "desk+x")
  expect broken_by_step(asking_bo(), "desk", :ask(person(own))) == "staff never name themselves"
  expect broken_rule(
    asking_bo(),
    "desk",
    db => db.add_folder("2", ocean(passed_along([own]), "/b")),
  ) == "staff never name themselves"
}

test "someone who has already listed a folder as their own can still answer" {
  expect broken_by_step(passed_along(["desk"]), "desk", :release) is none
}

test "a folder keeps its path, and stays listed once it's answered" {
  rule = "a folder keeps its path, and stays listed once it's answered"
  expect broken_rule(passed_along(["ann"]), "desk", db => db.remove_folder("1")) is none
  expect broken_rule(asking_bo(), "desk", db => db.remove_folder("1")) == rule
  expect broken_rule(asking_bo(), "desk", db => db.save_folder("1", ocean(asking_bo(), "/b")))
    == rule
}

test "only staff can ask, correct or remove" {
  rule = "only staff can do the help desk's work"
  expect broken_by_step(asking_bo(), "desk", :ask(person("cy"))) is none
  expect broken_by_step(asking_bo(), "bo", :ask(person("cy"))) == rule
  expect broken_rule(passed_along(["bo"]), "bo", db => db.remove_folder("1")) == rule

  corrected = each(
    Folder { ..ocean(asking_bo()), megabytes: 1 },
    Folder { ..ocean(asking_bo()), description: "Junk" },
    Folder { ..ocean(asking_bo()), last_used: time.Date.of(2001, 1, 1) },
  )
  expect broken_rule(asking_bo(), "desk", db => db.save_folder("1", corrected)) is none
  expect broken_rule(asking_bo(), "bo", db => db.save_folder("1", corrected)) == rule
}

test "no listed folder is inside another" {
  overlapping = ocean(passed_along(["ann"]), each("/projects", "/projects/ocean/runs"))
  expect broken_rule(asking_bo(), "desk", db => db.add_folder("2", overlapping))
    == "no listed folder is inside another"
}
