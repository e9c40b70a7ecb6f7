// When to write to someone who is being asked. Each mail has all their open questions, so a
// hundred new folders make one mail. This only ever changes the schedule, and never a folder.
import fields

const least_gap = 10m
const reminder_gap = 168h
const reminders = 2

// What the mail relay did with a mail. It may still bounce after it has been accepted.
pub type Delivery = accepted(at: Moment) | refused(at: Moment)

pub Delivery is fields.Fields

// One person's schedule. `due` is none once their reminders have run out.
pub data Mailing {
  due: Moment? = none,
  reminders_left: Int = 0,
  queued_at: Moment? = none,
  delivery: Delivery? = none,
}

// A mail can leave long after it was queued, if the relay was down.
fn Mailing.last_tried(self) -> Moment? {
  some(:accepted(sent)) = @delivery else return @queued_at
  max(sent, @queued_at else sent)
}

pub fn Mailing.was_mailed_in_last_day(self, now: Moment) -> Bool {
  @delivery is some(:accepted(sent)) and now < sent + 24h
}

// Makes a mail due as soon as it wouldn't crowd the last one, and starts the reminders over.
pub fn Mailing.start(edit self, now: Moment) {
  @due = if @last_tried() is some(last) { max(now, last + least_gap) } else { now }
  @reminders_left = reminders
}

// Keeps the next mail, if there is one, from crowding one that's going out now.
pub fn Mailing.hold_back(edit self, now: Moment) {
  has_new_question = @reminders_left == reminders  // Otherwise the next mail is a reminder.
  gap = if has_new_question { least_gap } else { reminder_gap }
  if @due is some(due) { @due = max(due, now + gap) }
}

// The next reminder counts from now, so that an outage isn't followed by several at once.
pub fn Mailing.mark_queued(edit self, now: Moment) {
  @queued_at = now
  if @reminders_left > 0 {
    @due = now + reminder_gap
    @reminders_left -= 1
  } else {
    @due = none
  }
}
