// Runs random surveys on the real server, and compares its figures and lists with a plain model's.
import calls { Seen }
import csv
import time
import extra/data_table { Query }
import server/scenarios { TestClient, kill, start }
import ../share/status { Status }
import ./account { joined, signed_in }
import ./batch
import ./catalog
import ./folders
import ./helpers/requests {
  confirm_batch, correct, listed, previewed_batch, previewed_scan, record_as_deleted, redirect,
  reply, seen_by, step_counts, take_back,
}
import ./helpers/values { details, person }
import ./importing
import ./importing { Effect }
import ./listing
import ./main { play }
import ./model { Model, Try, Who }
import ./overview
import ./people { invited, set_account_disabled }
import ./totals { Tally }
import ./waiting

with scenarios

// Only "/a" shares space with another. "/ab" just begins alike.
table Place | path: Str {
  outer     | "/a"
  left      | "/a/b"
  right     | "/a/c"
  alike     | "/ab"
}

type Action =
  | list(Place)
  | import_line(Place)
  | step(Place, Try)
  | ask_in_absence(Place, absent: Who?, lead: Who)
  | batch(chosen: List<Place>, by: Who?, attempt: Try, meanwhile: (Place, Try?)?)
  | rescan(lines: Scanned, meanwhile: (Place, Try?)?)
  | resize(Place)
  | remove(Place)
  | crash

type Actions = List<Action> where it.size <= 20

// A line of a sheet that may update. `day` is one in January 2026.
data ScanLine { place: Place, size: ScanSize, day: Day? = none, has_email: Bool = false }
type ScanSize = as_listed | other | unreadable
type Day = Int where 1 <= it <= 2
type Scanned = List<ScanLine> where it.size <= 6

data Listed {
  id: Text,
  megabytes: Int,
  day: Day? = none,
  trail: Model = Model {},
  step_count: Int = 1,
  is_answered: Bool = false,
}

fn Listed.after(self, attempt: Try) -> Listed {
  var next = Listed { ..self, step_count: @step_count + 1 }
  next.trail.apply(attempt)
  if attempt is not :ask(_) { next.is_answered = true }
  next
}

type Survey { clients: List<TestClient>, folders: Map<Place, Listed> = Map(), next_size: Int = 1 }

fn Survey.client(self, who: Who) -> read TestClient { @clients[Int(who)] }

// Each is twice the last, so no two sets of folders have the same total.
fn Survey.new_size(edit self) -> Int {
  @next_size *= 2
  @next_size
}

fn share_space(one: Place, other: Place) -> Bool {
  one == other or (one, other) is (:outer, :left | :right) | (:left | :right, :outer)
}

fn Survey.id_of(self, place: Place) -> Text {
  rows = @client(:desk).send(Server.catalog.search(Query {})).page.rows
  rows.first_where(it => it.path == place.path)?.id else panic("it isn't listed")
}

fn Survey.list(edit self, place: Place, is_import: Bool) {
  megabytes = @new_size()
  has_room = not @folders.any((other, _) => share_space(place, other))
  desk = @client(:desk)
  if is_import {
    sheet: Text = "path,size,email\n{place.path},{megabytes} MB,ann@example.com"
    expect (desk.send(Server.importing.preview(sheet)).lines[0].problem is none) == has_room
    expect (desk.send(Server.importing.run(sheet, Seen.of([2]))) succeeds) == has_room
  } else {
    expect (listed(desk, place.path, "ann", "{megabytes} MB") succeeds) == has_room
  }

  if not has_room { return }
  @folders[place] = Listed { id: @id_of(place), megabytes }
}

// The help desk's steps are tried by the help desk, and the rest by whoever has the question.
fn Survey.step(edit self, place: Place, attempt: Try, disabled: Who? = none) {
  folder = copy @folders.get(place) else return
  who: Who = if attempt is :ask(_) | :delete { :desk } else { folder.trail.holder }
  is_allowed = folder.trail.allows(who, attempt, disabled)
  expect (send_step(@client(who), folder.id, attempt) succeeds) == is_allowed
  if is_allowed { @folders[place] = folder.after(attempt) }
}

// The help desk asks a lead while someone's account is disabled. If `absent` is none, that's
// whoever has the folder.
fn Survey.ask_in_absence(edit self, place: Place, absent: Who?, lead: Who) {
  who = absent else @folders.get(place)?.trail.holder else return
  if who == :desk { return }  // They couldn't sign in to ask.

  admin = signed_in("admin")
  set_account_disabled(admin, who.name, true)
  @check_statuses()
  @step(place, :ask(lead), disabled: who)
  set_account_disabled(admin, who.name, false)
  @clients[Int(who)] = signed_in(who.name)
}

fn send_step(client: TestClient, id: Str, attempt: Try) {
  match attempt {
    :keep => reply(client, id, :keep)
    :release => reply(client, id, :release)
    :refer(who) => reply(client, id, :refer(person(who.name)))
    :ask(who) => redirect(client, id, who.name)
    :take_back => take_back(client, id)
    :delete => record_as_deleted(client, id)
  }
}

// Someone previews a batch and confirms it. If `by` is none, that's whoever has its first folder,
// or the help desk. In between, a folder may get a step, or else be resized.
fn Survey.batch(edit self, chosen: [Place], by: Who?, attempt: Try, meanwhile: (Place, Try?)?) {
  var before = copy @folders
  before.retain((place, _) => chosen.has(place))
  holder = before.values().first()?.trail.holder else return
  who: Who = by else if attempt is :ask(_) | :delete { :desk } else { holder }
  ids = chosen.filter_map(place => before.get(place)?.id)
  previewed = previewed_batch(@client(who), ids, batch_action(attempt))

  seen = before.values().filter(it => who is :desk | :clerk or it.trail.on_trail.has(who))
  expect previewed.verdicts.map(it => it.version.id).sorted() == seen.map(it => it.id).sorted()
  before.retain((_, it) => it.trail.allows(who, attempt))
  planned = previewed.verdicts.filter(it => it.outcome is not :left_out(_))
  expect planned.size == before.size
  for _, folder in before {
    outcome = planned.first_where(it => it.version.id == folder.id)?.outcome
    expect outcome == outcome_in_model(folder.trail, attempt)
  }

  @interrupt(meanwhile)
  is_saved = not before.is_empty() and before.all((place, was) => @folders.get(place) == was)
  expect (confirm_batch(@client(who), previewed) succeeds) == is_saved
  if not is_saved { return }
  for place, was in before { @folders[place] = was.after(attempt) }
}

fn Survey.interrupt(edit self, meanwhile: (Place, Try?)?) {
  match meanwhile {
    some((place, some(other))) => @step(place, other)
    some((place, none)) => @resize(place)
    none => {}
  }
}

table batch_action(attempt: Try) -> batch.Action {
  :keep       => :keep
  :release    => :release
  :refer(who) => :refer(person(who.name))
  :ask(who)   => :ask(person(who.name))
  :take_back  => :take_back
  :delete     => :delete
}

fn outcome_in_model(take trail: Model, attempt: Try) -> batch.Outcome {
  trail.apply(attempt)
  match trail.status {
    :claimed => :claimed
    :released => if trail.is_deleted { :deleted } else { :released }
    :waiting => :waiting
    :orphaned => :orphaned
  }
}

fn Survey.resize(edit self, place: Place) {
  folder = copy @folders.get(place) else return
  (megabytes, desk) = (@new_size(), @client(:desk))
  expect (correct(desk, folder.id, details("{megabytes} MB")) fails _) == folder.trail.is_deleted
  if folder.trail.is_deleted { return }

  @folders[place] = folder.corrected(megabytes, none)
}

fn Listed.corrected(self, megabytes: Int, day: Day?) -> Listed {
  var next = Listed { ..self, megabytes, day }
  if @trail.status == :released {
    next.trail.status = :waiting
    next.step_count += 1
  }

  next
}

// What each line does, and what that makes of the folders that it lists or updates. A size is none
// if it can't be read.
fn Survey.scan(self, lines: [ScanLine], sizes: [Int?]) -> (List<Effect>, Map<Place, Listed>) {
  var effects = List<Effect>(), changed = Map<Place, Listed>(), counted = List<Place>()
  for i, line in lines {
    var effect = Effect.skip
    if sizes[i] is some(megabytes) and not counted.has(line.place) {
      if @folders.get(line.place) is some(was) {
        day = if line.day is none { was.day } else { line.day }
        if (megabytes, day) == (was.megabytes, was.day) {
          effect = :unchanged
        } else if not was.trail.is_deleted {
          effect = if was.trail.status == :released { :ask_again } else { :update }
          changed[line.place] = was.corrected(megabytes, day)
        }
      } else if line.has_email
          and not (@folders.keys() + counted).any(other => share_space(line.place, other)) {
        effect = :list
        changed[line.place] = Listed { id: "", megabytes, day: line.day }
      }
    }

    if effect is not :skip { counted.push(line.place) }
    effects.push(effect)
  }

  (effects, changed)
}

// The help desk previews a sheet with the box ticked, and confirms it.
fn Survey.rescan(edit self, lines: [ScanLine], meanwhile: (Place, Try?)?) {
  sizes: List<Int?> = List.filled_by(lines.size, i => match lines[i].size {
    :as_listed => @folders.get(lines[i].place)?.megabytes else 0
    :other => @next_size * 3 + i
    :unreadable => none
  })

  var sheet: Text = "path,size,last_used,email"
  for i, line in lines {
    size: Text = if sizes[i] is some(megabytes) { "{megabytes} MB" } else { "12" }
    day: Text = if line.day is some(number) { "2026-01-0{number}" } else { "" }
    sheet.add(
      "\n{line.place.path},{size},{day},{if line.has_email { "ann@example.com" } else { "" }}"
    )
  }

  (checked, (effects, changed)) = (previewed_scan(@client(:desk), sheet), @scan(lines, sizes))
  expect checked.preview.lines.map(line => line.effect) == effects

  before = copy @folders
  @interrupt(meanwhile)
  is_saved = @scan(lines, sizes).1 == changed
    and changed.all((place, _) => @folders.get(place) == before.get(place))
  expect (@client(:desk).send(checked.confirmation()) succeeds) == is_saved
  if not is_saved { return }
  for place, now in changed { @folders[place] = Listed { ..now, id: @id_of(place) } }
}

fn Survey.remove(edit self, place: Place) {
  (folder, desk) = (copy @folders.get(place) else return, @client(:desk))
  expect (desk.send(Server.listing.remove(seen_by(desk, folder.id))) fails _) == folder.is_answered
  if not folder.is_answered { _ = @folders.swap_remove(place) }
}

fn Survey.tally(self, is_wanted: fn(Model) -> Bool) -> Tally {
  wanted = @folders.values().filter(folder => is_wanted(folder.trail))
  Tally { folders: wanted.size, megabytes: wanted.sum(folder => folder.megabytes) }
}

fn Survey.check_statuses(self) {
  desk = @client(:desk)
  totals = desk.send(Server.overview.get()).totals
  expect [totals.claimed, totals.released, totals.waiting, totals.orphaned]
    == Status.all.map(status => @tally(it => it.status == status))

  folders = @folders.values()
  expect step_counts(desk, folders.map(it => it.id)) == folders.map(it => it.step_count)
  for folder in folders {
    expect seen_by(desk, folder.id).value.details.last_used
      == (if folder.day is some(day) { time.Date.of(2026, 1, day) } else { none })
  }

  downloaded = csv.rows(desk.send(Server.catalog.sheet(Query {})), ',')[1..]
  expect downloaded.map(cells => cells[..4].join(",")).sorted()
    == @folders
      .map((place, it) => {
        deleted = if it.trail.is_deleted { "yes" } else { "no" }
        "{place.path},{it.megabytes},{it.trail.status.name},{deleted}"
      })
      .sorted()

  for status in Status.all {
    found = desk.send(Server.catalog.search(Query { filter: "status:{status.name},on_disk:yes" }))
    expect Tally { folders: found.page.total, megabytes: found.megabytes }
      == @tally(it => it.status == status and not it.is_deleted)
  }
}

fn Survey.check_people(self) {
  awaited = @client(:desk).send(Server.waiting.people())
  for who in Who.all {
    asked = @tally(it => it.status == :waiting and it.holder == who)
    row = awaited.first_where(it => it.email == "{who.name}@example.com")
    expect Tally { folders: row?.folders else 0, megabytes: row?.megabytes else 0 } == asked
    expect @client(who).send(Server.folders.my_question_count()) == asked.folders
    expect @client(who).send(Server.folders.my_trails()).sum(it => it.megabytes)
      == @tally(it => it.on_trail.has(who)).megabytes
  }
}

fn run_survey(actions: [Action]) {
  play(() => {
    clients = Who.all.map(who => match who {
      :desk | :clerk => invited(who.name, :staff).0
      :ann | :bo | :cy => joined(who.name)
    })

    var survey = Survey { clients }
    for place in [Place.left, :right, :alike] { survey.list(place, false) }
    for action in actions {
      match action {
        :list(place) => survey.list(place, false)
        :import_line(place) => survey.list(place, true)
        :step(place, attempt) => survey.step(place, attempt)
        :ask_in_absence(place, absent, lead) => survey.ask_in_absence(place, absent, lead)
        :batch(chosen, by, attempt, meanwhile) => survey.batch(chosen, by, attempt, meanwhile)
        :rescan(lines, meanwhile) => survey.rescan(lines, meanwhile)
        :resize(place) => survey.resize(place)
        :remove(place) => survey.remove(place)
        :crash => {
          kill()
          start([])
        }
      }

      survey.check_statuses()
      survey.check_people()
    }
  })
}

test "any survey's figures and lists are the model's" (actions: Actions) {
  set_time_limit(5m)
  run_survey(actions)
}

test "an absence lets staff ask what the model says, wherever the folder stands" {
  answer: Try = each(:keep, :release, :refer(:bo), :refer(:ann))
  run_survey([
    :step(:left, answer),
    :ask_in_absence(:left, each(Who.ann, Who.bo), each(Who.ann, Who.cy)),
  ])
}

test "a batch does what the model says, wherever its folders stand and whatever comes between" {
  set_time_limit(2m)
  attempt: Try = each(:keep, :release, :refer(:ann), :ask(:bo), :take_back, :delete)
  meanwhile: (Place, Try?)? = each(none, (:left, none), (:alike, :release), (:right, :take_back))
  run_survey([
    :step(:left, :release),
    :step(:right, :keep),
    :batch([:left, :right, :alike, :left], none, attempt, meanwhile),
  ])
}

test "any scan does what the model says, wherever its folders stand and whatever comes between" (
  lines: Scanned,
  meanwhile: (Place, Try?)?,
  answer: Try,
  is_deleted: Bool,
) {
  set_time_limit(2m)
  run_survey([
    :remove(:alike),
    :step(:left, :release),
    :step(:left, if is_deleted { :delete } else { :keep }),  // "Keep it" is refused.
    :step(:right, answer),
    :rescan([ScanLine { place: :right, size: :as_listed, day: 1 }], none),
    :rescan(lines, meanwhile),
  ])
}

// Random actions seldom get this far.
test "a removed folder's space can be listed again, and a deleted one's can't" {
  run_survey([
    :remove(:left), :list(:outer), :remove(:right), :import_line(:outer), :list(:left),
    :step(:outer, :refer(:bo)), :step(:outer, :release), :resize(:outer), :step(:outer, :delete),
    :step(:outer, :release), :step(:outer, :delete),
    :resize(:outer), :remove(:outer), :crash, :import_line(:right), :list(:outer),
  ])
}
