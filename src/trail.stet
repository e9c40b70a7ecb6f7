// A folder's trail: who has been asked about it, and what they said. Where the folder stands is
// worked out from the steps and never saved, so the two can't disagree. Nothing here looks at the
// time, so no amount of silence changes it.
import email { Email }
import ../share/person { Person }
import ../share/status { Status }
import ./folder { SavedDetails }

pub type Note = Text where it.char_count() <= 500, "Keep the note to 500 characters."

pub type Move =
  | ask(Person)  // The help desk puts the question to someone.
  | keep
  | release
  | refer(Person)
  | take_back  // Whoever kept or released the folder wants the question again.
  | delete     // The help desk records that it's gone from the disk.
  | correct(Correction)

// The help desk has changed a released folder's details, so whoever released it is asked again.
pub data Correction { releaser: Person, before: SavedDetails, after: SavedDetails }

pub data Step { by: Person, at: Moment, move: Move, note: Note = "" }

pub data Trail { steps: List<Step> } where not steps.is_empty()

pub type Standing =
  | waiting(on: Person)
  | claimed(by: Person)
  | released(by: Person)
  | deleted
  | orphaned

// The person whom a step puts on the trail. The help desk's own steps don't put them there.
pub fn Step.subject(self) -> Person? {
  match @move {
    :ask(person) | :refer(person) => person
    :keep | :release | :take_back => @by
    :correct(correction) => correction.releaser
    :delete => none
  }
}

fn is_on(steps: [Step], address: Email) -> Bool {
  steps.any(step => step.subject()?.email == address)
}

pub fn Trail.has(self, address: Email) -> Bool {
  // Other claims rest on this one, so it spells out who is on a trail.
  claim result == any step in @steps {
    (step.move is :ask(named) | :refer(named) and named.email == address)
      or (step.move is :keep | :release | :take_back and step.by.email == address)
      or (step.move is :correct(correction) and correction.releaser.email == address)
  }

  is_on(@steps, address)
}

pub fn Trail.latest(self) -> read Step { @steps[@steps.size - 1] }

pub fn Trail.standing(self) -> Standing { standing_after(@steps[..@steps.size - 1], @latest()) }

// Where a step leaves the folder, given the steps that came before it.
pub fn standing_after(earlier: [Step], step: Step) -> Standing {
  match step.move {
    :ask(person) => :waiting(person)
    :keep => :claimed(step.by)
    :release => :released(step.by)
    :refer(colleague) if is_on(earlier, colleague.email) => :orphaned
    :refer(colleague) => :waiting(colleague)
    :take_back => :waiting(step.by)
    :correct(correction) => :waiting(correction.releaser)
    :delete => :deleted
  }
}

pub fn Trail.status(self) -> Status { @standing().status() }

pub table Standing.status(self) -> Status {
  :waiting(_)              => :waiting
  :claimed(_)              => :claimed
  :released(_) or :deleted => :released
  :orphaned                => :orphaned
}

// The people who have been named, by the help desk or in a referral, in order.
pub fn Trail.named(self) -> List<Person> {
  @steps.filter_map(step => if step.move is :ask(person) | :refer(person) { person } else { none })
}

pub fn Trail.take_backs_by(self, address: Email) -> Int {
  @steps.count(step => step.move is :take_back and step.by.email == address)
}

pub fn Trail.has_answer(self) -> Bool { @steps.any(step => step.move is not :ask(_)) }

// The address of the person who is being asked, if anyone is.
pub fn Standing.asked(self) -> Email? {
  if self is :waiting(person) { person.email } else { none }
}

pub fn Trail.asked(self) -> Email? { @standing().asked() }

// Returns the trail with one more step. access.stet says who may take it.
pub fn Trail.then(self, step: Step) -> Trail {
  claim result.steps == @steps + [step]

  // A referral orphans the folder just when it leads back to someone on the trail.
  claim if step.move is :refer(colleague) {
    result.standing()
      == (if @has(colleague.email) { Standing.orphaned } else { Standing.waiting(colleague) })
  }

  // The question can't go round in a circle, since it's never referred to anyone who has had it.
  claim if step.move is :refer(_) and result.asked() is some(next) {
    every earlier in @steps {
      if earlier.move is :ask(person) | :refer(person) { person.email != next }
    }
  }

  // Nobody else is ever being asked.
  claim match step.move {
    :ask(lead) => result.asked() == lead.email
    :refer(colleague) => result.asked() is none or result.asked() == colleague.email
    :take_back => result.asked() == step.by.email
    :correct(correction) => result.asked() == correction.releaser.email
    :keep | :release | :delete => result.asked() is none
  }

  // The rules let a folder's keeper take that back, so it has to be whoever gave the answer.
  claim if step.move is :keep { result.standing() == :claimed(step.by) }
  claim if step.move is :release { result.standing() == :released(step.by) }

  claim (result.status() == :released) == (step.move is :release | :delete)
  claim (result.status() == :claimed) == (step.move is :keep)

  var steps = copy @steps
  steps.push(step)
  Trail { steps }
}

// For claims on the index of trails, whose keys are addresses as they're spelled.
pub spec fn has_key(steps: [Step], key: Str) -> Bool {
  any step in steps { step.subject() is some(person) and "{person.email}" == key }
}

// No two addresses are spelled alike, so the index finds just the trails that someone is on.
pub proof fn key_means_on_trail(address: Email) {
  claim every trail: Trail { has_key(trail.steps, "{address}") == trail.has(address) }
}
