// Compares the real trail, and who may add to it, with a plain model of NOTES.md.
import ../share/status { Status }
import ./access
import ./access { viewer_named }
import ./helpers/values { passed_along, person, step_by }
import ./trail { Move }

pub type Who = ann | bo | cy | desk | clerk
pub type Try = keep | release | refer(Who) | ask(Who) | take_back | delete

pub data Model {
  status: Status = :waiting,
  holder: Who = :ann,
  on_trail: List<Who> = [:ann],
  take_backs: List<Who> = [],
  is_deleted: Bool = false,
}

fn is_staff(who: Who) -> Bool { who is :desk | :clerk }

// `disabled` is whoever's account is disabled at the time.
pub fn Model.allows(self, who: Who, attempt: Try, disabled: Who? = none) -> Bool {
  if @is_deleted { return false }
  match attempt {
    :keep | :release | :refer(_) => @status == :waiting and who == @holder
    :take_back =>
      @status is :claimed | :released and who == @holder and @take_backs.count(it => it == who) < 5
    :delete => is_staff(who) and @status == :released
    :ask(lead) => is_staff(who)
      and lead != who
      and (@status != :claimed or (disabled == @holder and lead != @holder))
      and (@status, @holder) != (:waiting, lead)
  }
}

pub fn Model.apply(edit self, attempt: Try) {
  match attempt {
    :keep => @status = :claimed
    :release => @status = :released
    :refer(colleague) if @on_trail.has(colleague) => @status = :orphaned
    :refer(next) | :ask(next) => {
      (@status, @holder) = (:waiting, next)
      @on_trail.push(next)
    }
    :take_back => {
      @status = :waiting
      @take_backs.push(@holder)
    }
    :delete => @is_deleted = true
  }
}

table move_for(attempt: Try) -> Move {
  :keep       => :keep
  :release    => :release
  :refer(who) => :refer(person(who.name))
  :ask(who)   => :ask(person(who.name))
  :take_back  => :take_back
  :delete     => :delete
}

// A try with no `Who` is by whoever has the question, since few would get anywhere otherwise.
test "a trail allows and becomes what the model says" (tries: List<(Who?, Try, Bool)>) {
  var model = Model {}, real = passed_along(["ann"])
  for (by, attempt, is_holder_disabled) in tries {
    disabled: Who? = if is_holder_disabled { model.holder } else { none }
    who = by else model.holder
    viewer = viewer_named(who.name, is_staff(who))
    is_keeper_disabled = is_holder_disabled and model.status == :claimed
    is_refused = access.permit_move(viewer, real, is_keeper_disabled, move_for(attempt)) fails _
    expect is_refused != model.allows(who, attempt, disabled)
    if is_refused { continue }

    model.apply(attempt)
    real = real.then(step_by(who.name, move_for(attempt)))
    expect real.status() == model.status
    expect real.asked()
      == (if model.status == :waiting { some(person(model.holder.name).email) } else { none })
    for anyone in Who.all {
      expect real.has(person(anyone.name).email) == model.on_trail.has(anyone)
    }
  }
}
