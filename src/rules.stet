// What no change to a folder may do. `State.rules` holds every mutation and job to these. They're
// worded apart from access.stet, which decides what to allow, so that one slip can't fool both.
import email { Email }
import server/members { Members }
import ./folder { Folder }
import ./leavers
import ./mailbox
import ./trail { Step }

// Whoever makes a change. A job has no address.
pub data Actor { email: Email?, is_staff: Bool }

// One folder's part in a change. `was` is none if it's being listed, and `now` if it's being
// removed.
pub data Change { was: Folder?, now: Folder?, caller: Actor }

fn Change.is_by(self, address: Email?) -> Bool { address is not none and @caller.email == address }

// The step that the change adds to the trail, if there is one.
fn Change.new_step(self) -> Step? {
  trail = (try @now).trail
  if trail.steps.size > (@was?.trail.steps.size else 0) { trail.latest() } else { none }
}

// A trail stays as it was, or gains one step that's in the caller's name.
pub fn Change.only_extends_trail(self) -> Bool {
  steps = (@now else return true).trail.steps
  earlier = @was?.trail.steps else []
  if @new_step() is some(step) {
    steps[..steps.size - 1] == earlier and @is_by(step.by.email)
  } else {
    steps == earlier
  }
}

pub fn Change.is_answered_only_by_asked(self) -> Bool {
  is_answer = @new_step()?.move is some(:keep | :release | :refer(_))
  not is_answer or @is_by(@was?.trail.asked())
}

pub fn Change.is_released_only_on_request(self) -> Bool {
  is_newly_released = @now?.trail.status() == :released and @was?.trail.status() != :released
  not is_newly_released or (@is_by(@was?.trail.asked()) and @new_step()?.move == :release)
}

// What stands ready to delete is just what was let go.
pub fn Change.is_released_only_as_it_was(self) -> Bool {
  now = @now else return true
  now.trail.status() != :released
    or (@was is some(was) and Folder { ..now, trail: was.trail } == was)
}

// A correction on a trail says truly what changed, and asks nobody but whoever let the folder go.
pub fn Change.records_corrections_truly(self) -> Bool {
  some(:correct(correction)) = @new_step()?.move else return true
  (some(was), some(now)) = (@was, @now) else return false
  was.trail.standing() == :released(correction.releaser)
    and (correction.before, correction.after) == (was.details(), now.details())
}

// Nobody can take back what another person said. A keeper is overruled only by a question to
// someone else, while their account is disabled.
pub fn Change.leaves_answers_to_their_givers(self, everyone: Members) -> Bool {
  step = @new_step() else return true
  match @was?.trail.standing() {
    some(:claimed(keeper)) => match step.move {
      :take_back => @is_by(keeper.email)
      :ask(lead) => lead.email != keeper.email and leavers.is_disabled(everyone, keeper)
      else => false
    }
    some(:released(giver)) => step.move is not :take_back or @is_by(giver.email)
    else => step.move is not :take_back
  }
}

pub fn Change.deletes_only_released(self) -> Bool {
  step = @new_step() else return true
  standing = @was?.trail.standing()
  standing != :deleted and (step.move is not :delete or standing is some(:released(_)))
}

// Otherwise one member of staff could get round someone's silence by answering in their place. This
// covers a folder's first question too, since an unanswered folder can be removed and listed again.
pub fn Change.asks_only_others(self) -> Bool {
  some(:ask(named)) = @new_step()?.move else return true
  @caller.email is some(own) and not mailbox.is_same(own, named.email)
}

// Otherwise an answer could be lost, or be made to stand for another folder.
pub fn Change.keeps_what_was_answered(self) -> Bool {
  was = @was else return true
  if @now is some(now) {
    now.path == was.path
  } else {
    was.trail.steps.all(step => step.move is :ask(_))
  }
}

// All that anyone else can do is give an answer or take one back.
pub fn Change.leaves_desk_work_to_staff(self) -> Bool {
  if @caller.is_staff { return true }
  (some(was), some(now)) = (@was, @now) else return false
  Folder { ..now, trail: was.trail } == was
    and @new_step()?.move is not some(:ask(_) | :delete | :correct(_))
}
