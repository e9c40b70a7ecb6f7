// Sends the mail that puts questions to someone, at the times that mailing.stet sets.
import email { Email }
import server/backend { Tx }
import server/jobs
import ./access
import ./letter
import ./mail_settings { Mailer }
import ./mailing { Mailing }
import ./outbox
import ./outline { Outline }
import ./state { State, database }

// A job holds an address. The questions are looked up at each try, since they may be answered.
data Letters {}

Letters is jobs.Queue { name = "questions" }

// Call this in the change that puts a question to them.
pub fn schedule(edit db: State, tx: Tx, address: Email) {
  var plan = db.mailings.get("{address}") else Mailing {}
  plan.start(tx.now)
  db.mailings.put("{address}", plan)
}

pub fn is_on_its_way(tx: Tx, address: Str) -> Bool { Letters {}.count_for(tx, address) > 0 }

// Queues each mail as it comes due, until the server stops.
pub fn run_schedule() {
  jobs.when_due(database, db => db.mailings.times(it => it.due), queue)
}

fn queue(edit db: State, edit tx: Tx, address: Str) {
  var plan = db.mailings.get(address) else return
  if open_questions(db, address).is_empty() {
    // The row stays, since staff are shown their last mail if they're asked again.
    plan.due = none
  } else if is_on_its_way(tx, address) {
    // Otherwise mails would pile up while the relay is down, and all arrive together.
    plan.hold_back(tx.now)
  } else {
    plan.mark_queued(tx.now)
    Letters {}.add(edit tx, address, address)
  }

  db.mailings.put(address, plan)
}

fn open_questions(db: State, address: Str) -> List<Outline> {
  // A letter is written from just the folders that this address is being asked about.
  claim db.are_just(result, saved => saved.trail.asked() == Email.read(address))

  recipient = access.recipient(Email.read(address) else panic("it was saved from an Email"))
  access.questions(db, recipient)
}

// Sends the queued mail until the server stops. account_mail.stet logs any bad setting.
pub fn run_queue() {
  (mailer, site_url) = (mail_settings.mailer(), mail_settings.site_url()) catch _ { return }

  // A mail waits for as long as the relay is down. `send` ends one that's refused or not needed.
  options = jobs.Options { give_up: :not_ever }
  Letters {}.run(database, :one_peer, job => send(mailer, site_url, job.value), record, options)
}

type Outcome = accepted | refused | not_needed

// If this fails, it's called again later.
fn send(mailer: Mailer, site_url: Href, address: Str) -> Outcome {
  questions = open_questions(database.state(), address)
  if questions.is_empty() { return :not_needed }

  is_accepted = outbox.send(mailer, address, letter.to_person_asked(questions, site_url))
  if is_accepted { :accepted } else { :refused }
}

fn record(edit db: State, edit tx: Tx, address: Text, outcome: Outcome) {
  _ = db.mailings.update(address, plan => match outcome {
    :accepted => {
      plan.delivery = :accepted(tx.now)
      plan.hold_back(tx.now)
    }
    :refused => plan.delivery = :refused(tx.now)
    :not_needed => {}
  })
}
