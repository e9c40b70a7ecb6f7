import calls { Edit, Seen }
import server/access_test { Customer }
import server/scenarios { TestClient, anonymous }
import server/two_worlds
import ./account { joined, signed_in }
import ./answers
import ./batch { Verdict }
import ./desk
import ./helpers/requests {
  confirm_batch, listed, previewed_batch, previewed_scan, record_as_deleted, reply, seen_by,
  take_back,
}
import ./helpers/values { new_folder, person }
import ./importing
import ./listing
import ./main { play }
import ./people { invited }
import ./reset
import ./shown { Version }
import ./suggestions
import ./waiting

// This isn't in helpers/, since only this module can make a Viewer.
pub fn viewer_named(name: Str, is_staff: Bool) -> Viewer {
  Viewer { person: person(name), is_staff }
}

// This fails if a user can see or change what's another's, or use what's only for staff. It finds
// each export by itself.
test "each route keeps users apart" with scenarios {
  set_time_limit(5m)
  access_test.run(play, set_up_users, [
    :shared("/_calls/account/join"),
    :shared("/_calls/reset/*"),
  ])
}

// The next two play a scene twice, changing only a secret, and fail if any route then sends an
// outsider something different.
test "someone who isn't on a trail can't tell who is, or what they said" with scenarios {
  set_time_limit(5m)
  two_worlds.run(play, worlds => {
    (desk, ann, bo) = (signed_in("admin"), joined("ann"), invited("bo").0)
    (secret, own) = (listed(desk, "/ocean", "ann"), listed(desk, "/stars", "bo"))
    (seen, other) = (seen_by(ann, secret), listed(desk, "/maize", "bo"))
    _ = worlds.secretly_either(
      owner: ann,
      outsiders: [copy bo, anonymous()],
      () => ann.post_call(Server.answers.give(seen, :refer(person("cy")), "Her thesis")),
      () => ann.post_call(Server.answers.give(seen, :release, "Old junk")),
    )

    try_each_write(bo, seen)
    confirm_batch(bo, previewed_batch(bo, [secret, other], :refer(person("cy"))))
    reply(bo, own, :refer(person("cy")))
  })
}

test "only staff can tell what a member's email address is" with scenarios {
  set_time_limit(5m)
  two_worlds.run(play, worlds => {
    (admin, (bo, _)) = (signed_in("admin"), invited("bo"))
    seen = seen_by(admin, listed(admin, "/ocean", "cy"))
    own = listed(admin, "/stars", "bo")
    _ = worlds.secretly_either(
      owner: admin,
      outsiders: [copy bo, anonymous()],
      () => admin.post_call(Server.people.invite("Ann", "ann@example.com", :member)),
      () => admin.post_call(Server.people.invite("Ann", "amy@example.com", :member)),
    )

    try_each_write(bo, seen)
    confirm_batch(bo, previewed_batch(bo, [own], :refer(person("ann"))))
  })
}

// These are the writes whose arguments two_worlds can't make up.
fn try_each_write(outsider: TestClient, seen: Seen<Version>) {
  (details, cy) = (seen.value.details, person("cy"))
  as_kept = Verdict { version: seen.value, outcome: :claimed }
  for client in [copy outsider, anonymous()] {
    expect client.send(Server.answers.give(seen, :keep, "")) fails _
    expect client.send(Server.batch.confirm(Seen.of([as_kept]), :keep, "")) fails _
    expect client.send(Server.desk.ask(seen, cy, "")) fails _
    expect client.send(Server.listing.add(new_folder("/ocean"))) fails _
    expect client.send(Server.listing.correct(seen.value.id, Edit.of(details, details))) fails _
    expect client.send(Server.importing.run("path,size,email", Seen.of([]))) fails _
    expect client.send(Server.waiting.remind(cy.email)) fails _
    expect client.send(Server.reset.set_password("a-guess", "a-password")) fails _
  }
}

// List what a lower role may use after `except`, so that a route that's added later is refused too.
const only_for_admins = """
  /_calls/people/* except /_calls/people/list /_calls/people/invite /_calls/people/withdraw
  /_calls/people/set_disabled
  """

// This is called for each of two users, on one server.
fn set_up_users(name: Str) -> Customer {
  (user, signed_out, admin) = (joined(name), joined("old-{name}"), signed_in("admin"))
  expect signed_out.post("/_calls/sign_out", "").status() == 204
  ((clerk, _), (leaver, leaver_id)) =
    (invited("clerk-{name}", :staff), invited("left-{name}", :staff))
  give_folders(name, user, clerk)
  Customer {
    people: [user],
    staff: [copy admin, copy clerk],  // They may see every user's data.
    staff_only: [
      "/_calls/people/*", "/_calls/listing/*", "/_calls/desk/*", "/_calls/catalog/*",
      "/_calls/overview/*", "/_calls/importing/*", "/_calls/waiting/*", "/_calls/pasting/*",
      "/_calls/unmailed/*",
    ],
    refused: [(signed_out, "/_calls/account/my_name"), (clerk, only_for_admins)],
    leavers: [(leaver, admin.new_call(Server.people.set_disabled(leaver_id, true)))],
  }
}

// Leaves the user with folders that are waiting, released, deleted, referred, imported and updated.
fn give_folders(name: Str, user: TestClient, clerk: TestClient) {
  ids = ["waiting", "released", "deleted"].map(it => listed(clerk, "/{name}/{it}", last_user: name))
  for id in ids { reply(user, id, :release) }
  take_back(user, ids[0])
  record_as_deleted(clerk, ids[2])
  confirm_batch(user, previewed_batch(user, ids, :keep))
  take_back(user, ids[0])

  reply(
    user,
    listed(clerk, "/{name}/referred", last_user: name),
    :refer(person("friend-of-{name}")),
  )
  _ = user.send(Server.suggestions.people("friend"))

  sheet: Text = "path,size,email\n/{name}/imported,1 TB,{name}@example.com"
  _ = clerk.send(Server.importing.preview(sheet))
  clerk.send(Server.importing.run(sheet, Seen.of([2])))
  clerk.send(previewed_scan(clerk, "path,size\n/{name}/imported,2 TB").confirmation())
}
