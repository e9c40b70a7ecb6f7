// Tells a keeper that staff have overruled them, and put their folders to someone else.
import email { Email }
import server/backend { Tx }
import server/jobs
import ../share/person { Person }
import ./letter { Overruling }
import ./mail_settings
import ./outbox
import ./outline { Outline }
import ./state { database }

// A job holds all that its mail says, since that's about what was done and not how things stand.
data Notices {}

Notices is jobs.Queue {
  name = "overrulings"
  Value = Overruling
}

// Call this once in a change that redirects folders, with them as they were before it. Each keeper
// among them gets one mail.
pub fn queue(edit tx: Tx, staff: Person, lead: Person, redirected: [Outline]) {
  var kept = Map<Email, List<Outline>>()
  for folder in redirected {
    if folder.standing is :claimed(keeper) { kept.get_or_insert(keeper.email, []).push(folder) }
  }

  for keeper, folders in kept {
    Notices {}.add(edit tx, "{keeper}", Overruling(keeper, staff, lead, folders))
  }
}

// Sends the queued mail until the server stops. account_mail.stet logs any bad setting.
pub fn run_queue() {
  (mailer, site_url) = (mail_settings.mailer(), mail_settings.site_url()) catch _ { return }

  // A mail waits for as long as the relay is down, and ends if it's refused.
  options = jobs.Options { give_up: :not_ever }
  Notices {}.run_calls(
    database,
    :one_peer,
    job => _ = outbox.send(mailer, job.value.keeper, job.value.subject(), job.value.text(site_url)),
    options,
  )
}
