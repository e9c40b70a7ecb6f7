// A folder's whole trail, from its first question down to where it stands.
import icons { Icon }
import locale
import time
import ../../share/person { Person }
import ../../share/space { Space }
import ../../src/shown { ShownStep }
import ../../src/trail { Correction }

pub view Timeline(steps: [ShownStep]) {
  <ol class="timeline">
    for i, step in steps key i {
      <li class="is-{tone(step)}">
        <span class="marker"><Marker step={step}/></span>
        <div>
          <p><Sentence step={step}/></p>
          <small class="row muted">
            <span>{locale.date_time(step.at)}</span>
            if step.move is :ask(person) | :refer(person) { <span>"{person.email}"</span> }
          </small>
          if not step.note.is_blank() { <blockquote>{step.note}</blockquote> }
        </div>
      </li>
    }
  </ol>
}

pub view Sentence(step: ShownStep) {
  match step.move {
    :ask(person) => {
      "The help desk ({step.by}) asked " <b>{person.name}</b>
      if step.disabled_keeper is some(keeper) { ", since {keeper}'s account was disabled" }
    }
    :keep => <b>{step.by}</b> " said to keep it"
    :release => <b>{step.by}</b> " said that it can go"
    :refer(person) => <b>{step.by}</b> <Referral step={step} colleague={person}/>
    :take_back => <b>{step.by}</b> " took back their answer"
    :delete => "The help desk ({step.by}) deleted the folder"
    :correct(correction) => {
      "The help desk ({step.by}) corrected {changes(correction).join(" and ")}, so "
      <b>{correction.releaser.name}</b> " was asked again"
    }
  }
}

fn changes(correction: Correction) -> List<Text> {
  (before, after) = (correction.before, correction.after)
  var found = List<Text>()
  if before.megabytes != after.megabytes {
    // These keep every digit, since two sizes could be rounded to the same one.
    (was, now) = (Space { megabytes: before.megabytes }, Space { megabytes: after.megabytes })
    found.push("the size from {was} to {now}")
  }

  if before.description != after.description {
    found.push("the description from {quoted(before.description)} to {quoted(after.description)}")
  }

  if before.last_used != after.last_used {
    found.push("the last-used date from {dated(before.last_used)} to {dated(after.last_used)}")
  }

  found
}

fn quoted(description: Str) -> Text {
  if description.is_empty() { "none" } else { "“{description}”" }
}

pub fn dated(day: time.Date?) -> Text { locale.date(day else return "none") }

view Referral(step: ShownStep, colleague: Person) {
  if not step.is_dead_end {
    " said to ask " <b>{colleague.name}</b>
  } else if step.is_about_self {
    " knew of nobody else to ask"
  } else {
    " pointed back to " <b>{colleague.name}</b> ", who was already on the trail"
  }
}

view Marker(step: ShownStep) {
  match step.move {
    :ask(_) => <Icon name={icons.mail}/>
    :keep => <Icon name={icons.bookmark}/>
    :release => <Icon name={icons.check}/>
    :refer(_) if step.is_dead_end => <Icon name={icons.undo_2}/>
    :refer(_) => <Icon name={icons.corner_down_right}/>
    :take_back => <Icon name={icons.rotate_ccw}/>
    :delete => <Icon name={icons.trash_2}/>
    :correct(_) => <Icon name={icons.pencil}/>
  }
}

fn tone(step: ShownStep) -> Literal {
  match step.move {
    :keep => "claimed"
    :release | :delete => "released"
    else => if step.is_dead_end { "orphaned" } else { "passing" }
  }
}
