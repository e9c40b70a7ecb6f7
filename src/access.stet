// Who may see and do what. Queries and mutations get their folders from these functions, and don't
// test the user themselves.
import calls
import email { Email }
import server/backend { Staff, Tx, User }
import server/private_rows { Private }
import ../share/person { Person }
import ../share/refusals
import ./folder { Folder }
import ./leavers
import ./mailbox
import ./outline { Outline }
import ./roles { Role }
import ./state { State }
import ./trail { Move, Trail, key_means_on_trail }

// Who is asking. Only this module can make one, so a query can't ask as someone else.
pub check Viewer { pub readonly person: Person, pub readonly is_staff: Bool }

pub fn viewer_for(db: State, user: User) -> Viewer {
  claim result.person.email == db.accounts.get(user.id)?.email
  claim result.is_staff == (user.role >= Role.staff.rank())

  Viewer { person: owner_of(db, user.id), is_staff: user.role >= Role.staff.rank() }
}

// Whoever is making a change, as `State.rules` will see them.
pub fn author(db: State, tx: Tx) -> Viewer {
  claim result.person.email == db.accounts.get(tx.user_id)?.email
  claim result.is_staff == (tx.role >= Role.staff.rank())

  Viewer { person: owner_of(db, tx.user_id), is_staff: tx.role >= Role.staff.rank() }
}

// For an export that takes `Staff`, and only reads the folders.
pub fn staff_viewer(db: State, staff: Staff) -> Viewer {
  claim result.person.email == db.accounts.get(staff.id)?.email and result.is_staff

  Viewer { person: owner_of(db, staff.id), is_staff: true }
}

// Whoever a mail is going to. They haven't signed in, so main.stet limits who may call this.
pub fn recipient(address: Email) -> Viewer {
  Viewer { person: Person { name: "Recipient", email: address }, is_staff: false }
}

fn owner_of(db: State, user_id: Str) -> Person {
  account = db.accounts.get(user_id) else panic("every account is registered as it's made")
  Person { name: account.name, email: account.email }
}

// ## Seeing

// Staff see every folder, and anyone else just those whose trail they're on.
pub spec fn Viewer.may_see(self, saved: Folder) -> Bool {
  @is_staff or saved.trail.has(@person.email)
}

pub fn open(viewer: Viewer, stored: Private<Folder>) -> read Folder? {
  from stored

  spec saved = state.folder_in(stored)
  claim (result is not none) == (saved is some(listed) and viewer.may_see(listed))
  claim result is none or result == saved

  inside = try stored.read(private_rows.read_as(stored.owner))
  if viewer.is_staff or inside.trail.has(viewer.person.email) { inside } else { none }
}

// A stranger gets the same refusal whether or not the folder exists.
pub fn find(db: State, viewer: Viewer, id: Str) -> Folder {
  claim succeeds == (db.folder(id) is some(saved) and viewer.may_see(saved))
  claim if succeeds { result == db.folder(id) }
  claim if fails refused { identical(refused, unknown_folder()) }

  if db.folders.get(id) is some(stored) and open(viewer, stored) is some(found) { return found }
  fail unknown_folder()
}

pub fn unknown_folder() -> calls.CallError { calls.not_found(refusals.unknown_folder) }

// For claims on the exports: whether this folder is listed, and is one that this account may read.
pub spec fn is_readable(db: State, user_id: Str, rank: Int, id: Str) -> Bool {
  (some(saved), some(account)) = (db.folder(id), db.accounts.row(user_id)) else return false
  rank >= Role.staff.rank() or saved.trail.has(account.email)
}

// The folders whose trail the viewer is on.
pub fn own_folders(db: State, viewer: Viewer) -> List<Outline> {
  claim db.are_just(result, saved => saved.trail.has(viewer.person.email))

  proof key_means_on_trail(viewer.person.email)
  ids = db.folders.all_with_key(it => it.trail, "{viewer.person.email}").keys()
  ids.map(id => outline_of(db, viewer, id))
}

// The folders that the viewer is being asked about, largest first.
pub fn questions(db: State, viewer: Viewer) -> List<Outline> {
  claim db.are_just(result, saved => saved.trail.asked() == viewer.person.email)

  own_folders(db, viewer)
    .filter(folder => folder.standing.asked() == viewer.person.email)
    .sorted_by(folder => -folder.megabytes)
}

pub fn visible_folders(db: State, viewer: Viewer) -> List<Outline> {
  claim db.are_just(result, saved => viewer.may_see(saved))
  claim if viewer.is_staff { outline.are_of(result, db.listed()) }

  if not viewer.is_staff { return own_folders(db, viewer) }
  db.folders.all().keys().map(id => outline_of(db, viewer, id))
}

pub fn outline_of(db: State, viewer: Viewer, id: Str) -> Outline {
  look_at(db, viewer, id, saved => Outline(id, saved))
}

// Gives what's wanted of a folder from one of these lists, without copying its trail.
pub fn look_at<T: Owned>(db: State, viewer: Viewer, id: Str, part: fn(Folder) -> T) -> T {
  db.folders.read(id, stored => part(open(viewer, stored) else panic("it's on the viewer's list")))
    else panic("it's listed")
}

pub fn may_know_who_is_disabled(viewer: Viewer) -> Bool { viewer.is_staff }

pub fn may_know_who_is_unmailed(viewer: Viewer) -> Bool { viewer.is_staff }

// ## Doing

// Each change of mind adds to the trail, which one person could otherwise grow without end.
const most_take_backs = 5

// Whether the viewer has kept or released the folder, and has no take-backs left.
pub fn is_answer_final(viewer: Viewer, trail: Trail) -> Bool {
  trail.standing() is :claimed(by) | :released(by)
    and by.email == viewer.person.email
    and trail.take_backs_by(by.email) >= most_take_backs
}

pub type Action = answer | take_back | redirect | record_deletion | correct | remove

// Returns why the viewer may not do this, or none if they may. The page asks too, so that it offers
// only what the server would allow.
pub fn refusal(viewer: Viewer, trail: Trail, is_keeper_disabled: Bool, action: Action) -> Text? {
  // The rules would all hold if every answer were refused, so this says exactly who may answer.
  claim if action is :answer { (result is none) == (trail.asked() == viewer.person.email) }

  if action is not (:answer | :take_back) and not viewer.is_staff {
    return "Only the help desk can do that."
  }

  me = viewer.person.email
  match (action, trail.standing()) {
    (_, :deleted) => "This folder has been deleted."
    (:answer, :waiting(asked)) if asked.email == me => none
    (:answer, :waiting(asked)) => "Only {asked.name} can answer now."
    (:answer, _) => "Nobody is being asked about this folder now."
    (:take_back, _) if is_answer_final(viewer, trail) =>
      "You've taken back your answer too often, so this one stands."
    (:take_back, :claimed(by) | :released(by)) if by.email == me => none
    (:take_back, _) => "Only whoever kept or released a folder can take that back."
    (:redirect, :claimed(by)) if not is_keeper_disabled =>
      "{by.name} is keeping this folder, and only they can change that."
    (:redirect, _) => none
    (:record_deletion, :released(_)) => none
    (:record_deletion, _) => "Only a released folder can be recorded as deleted."
    (:remove, _) if trail.has_answer() => "Someone has answered, so this folder stays on the list."
    (:correct | :remove, _) => none
  }
}

// What the viewer may do whether or not a keeper's account is disabled.
pub fn allowed(viewer: Viewer, trail: Trail) -> List<Action> {
  Action.all.filter(action => refusal(viewer, trail, is_keeper_disabled: false, action) is none)
}

fn permit(viewer: Viewer, trail: Trail, is_keeper_disabled: Bool, action: Action) {
  if refusal(viewer, trail, is_keeper_disabled, action) is some(reason) {
    fail calls.forbidden(reason)
  }
}

pub fn find_for(db: State, tx: Tx, id: Str, action: Action) -> Folder {
  viewer = author(db, tx)
  found = find(db, viewer, id)
  permit(
    viewer,
    found.trail,
    leavers.is_keeper_disabled(tx.members, found.trail.standing()),
    action,
  )
  found
}

// Whether this member of staff may put a question to that person. If they could name themselves,
// they could get round someone's silence by answering in their place.
pub fn may_name(staff: Viewer, person: Person) -> Bool {
  not mailbox.is_same(staff.person.email, person.email)
}

table action_for(move: Move) -> Action {
  :keep or :release or :refer(_) => :answer
  :take_back                     => :take_back
  :ask(_)                        => :redirect
  :delete                        => :record_deletion
  :correct(_)                    => :correct
}

pub fn permit_move(viewer: Viewer, trail: Trail, is_keeper_disabled: Bool, move: Move) {
  permit(viewer, trail, is_keeper_disabled, action_for(move))
  :ask(lead) = move else return

  if not may_name(viewer, lead) {
    fail calls.forbidden("You can't redirect a question to yourself. A colleague has to ask you.")
  }

  if trail.standing() is :waiting(asked) and asked.email == lead.email {
    fail calls.invalid("{asked.name} is already being asked.")
  }

  if trail.standing() is :claimed(keeper) and keeper.email == lead.email {
    fail calls.invalid("{keeper.name}'s account is disabled, so ask someone else.")
  }
}
