// The people whom the help desk is waiting to hear from.
import calls
import email { Email }
import fields
import server/backend { Staff, Tx }
import ./access
import ./mailing { Delivery }
import ./question_mail
import ./state { State }

pub data Awaited {
  key email: Text,
  name: Text,
  folders: Int = 0,
  megabytes: Int = 0,
  since: Moment,  // When the oldest of their open questions reached them.
  delivery: Delivery?,
}

pub Awaited is fields.Fields

export query people(staff: Staff, db: State) -> List<Awaited> {
  var found = Map<Text, Awaited>()
  for folder in access.visible_folders(db, access.staff_viewer(db, staff)) {
    :waiting(asked) = folder.standing else continue
    (address, since) = ("{asked.email}", folder.moved_at)
    delivery = db.mailings.get(address)?.delivery
    edit awaited =
      found.get_or_insert(address, Awaited { email: address, name: asked.name, since, delivery })
    awaited.folders += 1
    awaited.megabytes += folder.megabytes
    awaited.since = min(awaited.since, since)
  }

  found.values()
}

export mutation remind(staff: Staff, edit db: State, edit tx: Tx, address: Email) {
  folders = access.visible_folders(db, access.staff_viewer(db, staff))
  if not folders.any(folder => folder.standing.asked() == address) {
    fail calls.invalid("{address} has no questions left to answer.")
  }

  if question_mail.is_on_its_way(tx, "{address}") {
    fail calls.invalid("A mail to {address} is still waiting to go out.")
  }

  if db.mailings.get("{address}") is some(plan) and plan.was_mailed_in_last_day(tx.now) {
    fail calls.invalid("{address} was mailed less than a day ago, so give them some time.")
  }

  question_mail.schedule(edit db, tx, address)
}
