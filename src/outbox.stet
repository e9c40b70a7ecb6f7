// Hands one of the help desk's letters to the mail relay.
import smtp
import server/jobs
import server/mail
import ./letter { Letter }
import ./mail_settings { Mailer }

// Returns false if the relay refuses it for good, and fails if it's worth trying again.
pub fn send(mailer: Mailer, address: Str, letter: Letter) -> Bool {
  to = smtp.Address.parse(address) else panic("smtp can send to every Email")
  message = smtp.Mail {
    sender: smtp.Mailbox { name: "Supercomputing help desk", address: mailer.sender },
    to: [smtp.Mailbox { name: "", address: to }],
    subject: letter.subject,
    text: letter.text,
  }

  verdict = mail.try_send_smtp(mailer.relay, "", message)
  if verdict is :give_up(_, _) { return false }
  jobs.require_sent(verdict)
  true
}
