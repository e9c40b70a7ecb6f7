// What a scene asks of the server, as the page would. account.tests and people.tests give the
// clients.
import calls { Edit, ExportCall, Seen }
import server/scenarios { TestClient }
import ../../share/status { Status }
import ../answers { Answer }
import ../batch { Action, Verdict }
import ../desk
import ../folders
import ../importing { Preview }
import ../listing
import ../overview
import ../shown { Details, Version }
import ../trail { Note }
import ./values { new_folder, person }

// ## Reading

// The folder as this person would see it now.
pub fn seen_by(reader: TestClient, id: Str) -> Seen<Version> {
  Seen.of(reader.send(Server.folders.one(id)).version)
}

pub fn status_of(reader: TestClient, id: Str) -> Status {
  reader.send(Server.folders.one(id)).status
}

pub fn details_of(staff: TestClient, id: Str) -> Details { seen_by(staff, id).value.details }

pub fn step_counts(reader: TestClient, ids: [Text]) -> List<Int> {
  ids.map(id => seen_by(reader, id).value.step_count)
}

// The megabytes that are claimed, released, waiting and orphaned.
pub fn megabytes_by_status(desk: TestClient) -> List<Int> {
  totals = desk.send(Server.overview.get()).totals
  [totals.claimed, totals.released, totals.waiting, totals.orphaned].map(it => it.megabytes)
}

// ## Acting on one folder

// Lists a folder, and returns its id.
pub fn listed(desk: TestClient, path: Str, last_user: Str = "ann", size: Str = "1 TB") -> Text {
  desk.send(Server.listing.add(new_folder(path, last_user, size)))
}

pub fn reply(asked: TestClient, id: Str, answer: Answer, note: Note = "") {
  asked.send(Server.answers.give(seen_by(asked, id), answer, note))
}

pub fn take_back(member: TestClient, id: Str) {
  member.send(Server.answers.take_back(seen_by(member, id), ""))
}

pub fn redirect(staff: TestClient, id: Str, lead: Str) {
  staff.send(Server.desk.ask(seen_by(staff, id), person(lead), ""))
}

pub fn record_as_deleted(staff: TestClient, id: Str) {
  staff.send(Server.desk.record_deletion(seen_by(staff, id), ""))
}

pub fn correct(staff: TestClient, id: Str, corrected: Details) {
  _ = staff.send(Server.listing.correct(id, Edit.of(details_of(staff, id), corrected)))
}

// ## Batches and imports

pub data PreviewedBatch { action: Action, verdicts: List<Verdict> }

pub fn previewed_batch(client: TestClient, ids: List<Text>, action: Action) -> PreviewedBatch {
  PreviewedBatch { action, verdicts: client.send(Server.batch.preview(ids, action)) }
}

pub fn PreviewedBatch.confirmation(self, note: Note = "") -> ExportCall<()> {
  Server.batch.confirm(Seen.of(@verdicts), @action, note)
}

pub fn confirm_batch(client: TestClient, previewed: PreviewedBatch) {
  client.send(previewed.confirmation())
}

pub data PreviewedScan { text: Text, preview: Preview }

// Previews a sheet with the box ticked.
pub fn previewed_scan(staff: TestClient, text: Str) -> PreviewedScan {
  PreviewedScan { text, preview: staff.send(Server.importing.preview(text, true)) }
}

pub fn PreviewedScan.confirmation(self) -> ExportCall<()> {
  ready = @preview.lines.filter(line => line.effect is :list).map(line => line.number)
  Server.importing.run(@text, Seen.of(ready), is_updating: true, @preview.fingerprint)
}
