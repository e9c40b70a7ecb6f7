// A folder's whole trail, from its first question down to where it stands.
import icons { Icon }
import locale
import ../../share/person { Person }
import ../../src/shown { ShownStep }

pub view Timeline(steps: [ShownStep]) {
  <ol class="timeline">
    for i, step in steps key i {
      <li class="is-{tone(step)}">
        <span class="marker"><Marker step={step}/></span>
        <div>
          <p><Sentence step={step}/></p>
          <small class="row muted">
            <span>{locale.date_time(step.at)}</span>
            if step.move is :ask(person) | :refer(person) { <span>"{person.email}"</span> }
          </small>
          if not step.note.is_blank() { <blockquote>{step.note}</blockquote> }
        </div>
      </li>
    }
  </ol>
}

pub view Sentence(step: ShownStep) {
  match step.move {
    :ask(person) => "The help desk ({step.by}) asked " <b>{person.name}</b>
    :keep => <b>{step.by}</b> " said to keep it"
    :release => <b>{step.by}</b> " said that it can go"
    :refer(person) => <b>{step.by}</b> <Referral step={step} colleague={person}/>
    :take_back => <b>{step.by}</b> " took back their answer"
    :delete => "The help desk ({step.by}) deleted the folder"
  }
}

view Referral(step: ShownStep, colleague: Person) {
  if not step.is_dead_end {
    " said to ask " <b>{colleague.name}</b>
  } else if step.is_about_self {
    " knew of nobody else to ask"
  } else {
    " pointed back to " <b>{colleague.name}</b> ", who was already on the trail"
  }
}

view Marker(step: ShownStep) {
  match step.move {
    :ask(_) => <Icon name={icons.mail}/>
    :keep => <Icon name={icons.bookmark}/>
    :release => <Icon name={icons.check}/>
    :refer(_) if step.is_dead_end => <Icon name={icons.undo_2}/>
    :refer(_) => <Icon name={icons.corner_down_right}/>
    :take_back => <Icon name={icons.rotate_ccw}/>
    :delete => <Icon name={icons.trash_2}/>
  }
}

fn tone(step: ShownStep) -> Literal {
  match step.move {
    :keep => "claimed"
    :release | :delete => "released"
    else => if step.is_dead_end { "orphaned" } else { "passing" }
  }
}
