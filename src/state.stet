// What the server saves, and the rules that it follows. Rows are held in memory, and each change is
// synced to a log on disk before the reply is sent.
import email { Email }
import server/members
import server/private_rows { Private }
import server/saved_state
import server/store
import ../share/folder_path { FolderPath, are_apart, is_inside }
import ../share/person { Name }
import ./folder { Folder }
import ./mailbox
import ./mailing { Mailing }
import ./outline { Outline }
import ./roles { Role }
import ./rules { Actor, Change }
import ./trail { Step, has_key }

part overlaps

// The address ties an account to the trails that it's on.
pub data Account { name: Name, email: Email }

// `trail` has the address of everyone who is on it.
pub data FolderIndexes { path: store.Index<Text>, trail: store.Index<Text> }

pub FolderIndexes is store.Indexes<Text, Private<Folder>> {
  fn add_keys(edit self, _id: Text, stored: Private<Folder>) {
    claim every key: Text {
      @path.has(key) == ((old @path).has(key) or inside(stored)?.path.spelling == key)
    }

    claim every key: Text {
      @trail.has(key)
        == ((old @trail).has(key)
          or (inside(stored) is some(saved) and has_key(saved.trail.steps, key)))
    }

    @path.add_unique(stored.read_for_index(@path).path.spelling)
    add_people(edit @trail, stored.read_for_index(@trail).trail.steps)
  }
}

// If this loop were in `add_keys`, a proof couldn't follow a search of the paths by prefix.
fn add_people(edit index: store.Index<Text>, steps: [Step]) {
  claim every key: Text {
    index.has(key) == ((old index).has(key) or has_key(steps, key))
  }

  for done, step in steps {
    invariant every key: Text {
      index.has(key) == ((old index).has(key) or has_key(steps[..done], key))
    }

    if step.subject() is some(person) { index.add("{person.email}") }
  }
}

pub data MailingIndexes { due: store.Due }

pub MailingIndexes is store.Indexes<Text, Mailing> {
  fn add_keys(edit self, _address: Text, mailing: Mailing) { @due.add(mailing.due) }
}

// The relay has refused the mail to an overruled keeper.
pub data RefusedMail { name: Text, at: Moment }

pub type State {
  pub accounts: store.Table<Text, Account> = store.Table(),  // by user id

  // By id. Only access.stet can look inside one, and only the methods below can change one.
  pub readonly folders: store.Table<Text, Private<Folder>, store.InMemory, FolderIndexes> =
    store.Table(),

  // By email address.
  pub mailings: store.Table<Text, Mailing, store.InMemory, MailingIndexes> = store.Table(),

  // By the folder's id and the keeper's address.
  pub unmailed: store.Table<(Text, Text), RefusedMail> = store.Table(),
}

pub State is store.Tables

// The help desk owns every folder's row, whoever turns out to own the folder.
const help_desk = "help desk"

pub fn State.add_folder(edit self, id: Str, take folder: Folder) {
  @folders.insert(id, Private(help_desk, folder))
}

pub fn State.save_folder(edit self, id: Str, take folder: Folder) {
  @folders.put(id, Private(help_desk, folder))
}

pub fn State.remove_folder(edit self, id: Str) { @folders.remove(id) }

pub const database = saved_state.Database<State>.new()

// Users sign in with an email address that they've shown is theirs. Their session is in a cookie.
pub const store_options: saved_state.Options = saved_state.Options {
  members: members.Options {
    token_transport: :cookie,
    names: :confirmed_emails,
    // So that an admin who leaves can be removed by another. Any admin can then demote or disable
    // the rest.
    top_role: Role.admin.rank(),
  },
  // A batch or a scan writes the whole trails of up to 5,000 folders.
  max_change_bytes: 1 << 30,
}

pub State is saved_state.Stored {
  keeps_members = true
  keeps_jobs = true
  staff_role = Role.staff.rank()  // The lowest rank for an export that takes `Staff`.

  // This runs after every change, whichever mutation, job or sign-up made it. If a rule is broken,
  // nothing is saved.
  fn rules(before: State, after: State, edit tx: saved_state.Tx) {
    // A new table won't compile until it's listed here. Give it a rule, or write `name: _`.
    State { accounts, folders: _, mailings: _, unmailed: _ } = after

    only_own_name =
      accounts.all_changes(before.accounts, (member_id, _, _) => member_id == tx.user_id)
    tx.guard_rule(
      "only staff can set someone else's name",
      only_own_name or tx.role >= Role.staff.rank(),
    )

    // Otherwise someone could take on another's address, and answer their questions.
    has_own_address = accounts.all_changes(before.accounts, (id, _, account) => {
      account is none or Email.read(tx.members.get(id)?.name else "") == account?.email
    })

    tx.guard_rule("an account's address is the one that it signs in with", has_own_address)

    caller = Actor {
      email: before.accounts.get(tx.user_id)?.email,
      is_staff: tx.role >= Role.staff.rank(),
    }

    only_grows = after.all_folders(before, caller, it => it.only_extends_trail())
    kept_trails = tx.keeps_rule("a trail only grows, by a step in the caller's name", only_grows)
    proved require kept_trails

    on_request = after.all_folders(before, caller, it => it.is_released_only_on_request())
    kept_releases =
      tx.keeps_rule("a folder is released only when the person being asked says so", on_request)
    proved require kept_releases

    as_it_was = after.all_folders(before, caller, it => it.is_released_only_as_it_was())
    kept_details =
      tx.keeps_rule("a released folder has the details that it was let go with", as_it_was)
    proved require kept_details

    truly = after.all_folders(before, caller, it => it.records_corrections_truly())
    kept_corrections =
      tx.keeps_rule("a correction says what changed, and asks whoever let it go", truly)
    proved require kept_corrections

    by_asked = after.all_folders(before, caller, it => it.is_answered_only_by_asked())
    kept_answers = tx.keeps_rule("only the person being asked can answer", by_asked)
    proved require kept_answers

    by_givers =
      after.all_folders(before, caller, it => it.leaves_answers_to_their_givers(tx.members))
    kept_keepers = tx.keeps_rule(
      "only its giver can take back an answer, or undo a claim while they're enabled",
      by_givers,
    )
    proved require kept_keepers

    only_released = after.all_folders(before, caller, it => it.deletes_only_released())
    kept_deletions =
      tx.keeps_rule("only a released folder is deleted, which ends its trail", only_released)
    proved require kept_deletions

    to_others = after.all_folders(before, caller, it => it.asks_only_others())
    kept_questions = tx.keeps_rule("staff never name themselves", to_others)
    proved require kept_questions

    stays = after.all_folders(before, caller, it => it.keeps_what_was_answered())
    kept_folders =
      tx.keeps_rule("a folder keeps its path, and stays listed once it's answered", stays)
    proved require kept_folders

    by_staff = after.all_folders(before, caller, it => it.leaves_desk_work_to_staff())
    kept_desk_work = tx.keeps_rule("only staff can do the help desk's work", by_staff)
    proved require kept_desk_work

    // `invariants` checks this as the server runs. The `if` leaves out tests that break it.
    if not tx.skips_proof {
      proved require if before.lists_no_space_twice() { after.lists_no_space_twice() }
    }
  }

  // The index of paths already refuses a folder that's listed twice.
  fn invariants(before: State, after: State, edit checks: saved_state.Checks) {
    are_apart = after.folders.all_new_values(
      before.folders,
      row => inside(row)?.path,
      path => path is some(new)
        and after.folder_around(new) is none
        and after.folder_within(new) is none,
    )
    checks.guard_rule("no listed folder is inside another", are_apart)
  }
}

// Whether each folder that has changed since `before` follows the rule.
fn State.all_folders(self, before: State, caller: Actor, rule: fn(Change) -> Bool) -> Bool {
  @folders.all_changes(before.folders, (_, old_row, new_row) => {
    rule(Change { was: inside(old_row), now: inside(new_row), caller })
  })
}

fn inside(stored: Private<Folder>?) -> Folder? {
  row = try stored
  row.read(private_rows.read_as(row.owner))
}

// These are for claims, which may look at any folder.
pub spec fn folder_in(stored: Private<Folder>) -> Folder? { inside(stored) }

pub spec fn State.folder(self, id: Str) -> Folder? { inside(@folders.row(id)) }

// Every listed folder, each once.
pub spec fn State.listed(self) -> [Folder] {
  @folders.entries().map(((_, row)) => inside(row) else never)
}

// Whether a list outlines each listed folder that's wanted, once, and nothing else.
pub spec fn State.are_just(self, found: [Outline], is_wanted: fn(Folder) -> Bool) -> Bool {
  (every outline in found {
    @folder(outline.id) is some(saved)
      and outline == Outline(outline.id, saved)
      and is_wanted(saved)
  })
    and (every j in 0..found.size {
      every i in 0..j { found[i].id != found[j].id }
    })
    and every id: Text {
      if @folder(id) is some(saved) and is_wanted(saved) { found.has(Outline(id, saved)) }
    }
}

// For the proof of an import: each folder is as it was, or is new and has only the user's question
// to someone else.
pub spec fn State.only_adds_to(self, before: State, user_id: Str) -> Bool {
  every id: Text {
    @folders.row(id) == before.folders.row(id)
      or (before.folders.row(id) is none
        and inside(@folders.row(id))?.trail.steps is some([first])
        and first.move is :ask(named)
        and not mailbox.is_same(first.by.email, named.email)
        and first.by.email == before.accounts.row(user_id)?.email)
  }
}
