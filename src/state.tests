// These tests break each rule in `State.rules` on purpose. The mutations never do, so nothing else
// would notice if a rule were weakened or removed.
import ../share/folder_path { FolderPath }
import ./trail { passed_along, person }

fn account_of(name: Str) -> Account { Account { name, email: person(name).email } }

// Returns the rule that stops `user_id` from making this edit to an empty State.
fn broken_rule(user_id: Str, role: Role = :member, make_edit: fn(edit State)) -> Text? {
  before = State {}
  var after = copy before, tx = saved_state.fake_tx(user_id, Moment.epoch(), role.rank())
  make_edit(edit after)
  saved_state.run_rules(before, after, edit tx)
  tx.broken_rule.map(rule => Text(rule.text()))
}

test "only staff can set someone else's name" {
  expect broken_rule("bo", db => db.accounts.put("ann", account_of("ann")))
    == "only staff can set someone else's name"
}

test "nobody can take on another address" {
  expect broken_rule("bo", db => db.accounts.put("bo", account_of("ann")))
    == "an account's address is the one that it signs in with"
}

test "only staff can list a folder" {
  path = FolderPath.read("/ocean") else never
  folder = Folder { path, megabytes: 5, trail: passed_along(["ann"]) }
  expect broken_rule("bo", :staff, db => db.save_folder("1", folder)) is none
  expect broken_rule("bo", db => db.save_folder("1", folder)) == "only staff can list a folder"
}
