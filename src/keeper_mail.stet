// Tells a keeper that staff have overruled them, and put their folders to someone else.
import email { Email }
import server/backend { Tx }
import server/jobs
import ../share/person { Person }
import ./letter
import ./mail_settings
import ./outbox
import ./outline { Outline }
import ./overruling { Overruling }
import ./state { State, database }
import ./unmailed

// A job holds all that its mail says, since that's about what was done and not how things stand.
data Notices {}

Notices is jobs.Queue {
  name = "overrulings"
  Value = Overruling
}

// Call this once in a change that redirects folders, with them as they were before it. Each keeper
// among them gets one mail.
pub fn queue(edit tx: Tx, staff: Person, lead: Person, redirected: [Outline]) {
  var kept = Map<Email, (Person, List<Outline>)>()
  for folder in redirected {
    if folder.standing is :claimed(keeper) {
      kept.get_or_insert(keeper.email, (keeper, [])).1.push(folder)
    }
  }

  for address, (keeper, folders) in kept {
    Notices {}.add(edit tx, "{address}", Overruling(keeper, staff, lead, folders))
  }
}

// Sends the queued mail until the server stops. account_mail.stet logs any bad setting.
pub fn run_queue() {
  (mailer, site_url) = (mail_settings.mailer(), mail_settings.site_url()) catch _ { return }

  // A mail waits for as long as the relay is down, and ends if it's refused.
  options = jobs.Options { give_up: :not_ever }
  Notices {}.run(
    database,
    :one_peer,
    job => outbox.send(mailer, job.value.keeper, letter.to_overruled_keeper(job.value, site_url)),
    record,
    options,
  )
}

fn record(edit db: State, edit tx: Tx, notice: Overruling, is_accepted: Bool) {
  if not is_accepted { unmailed.record(edit db, notice, tx.now) }
}
