// The three answers. Each opens a dialog, to confirm it and to add a note.
import calls
import email { Email }
import icons { Icon }
import widgets/toasts
import ../../share/person { Person }
import ../../share/space
import ../../src/answers { Answer }
import ../../src/folders
import ../../src/shown { ShownFolder, Version }
import ../../src/trail { Note, Standing }
import ./forms { FormButtons, FormDialog, NoteField, PersonFields, ReleaseWarning }

type Form = keep | release | refer

// `on.toggle` says whether a dialog is open, at first and whenever that changes.
pub view AnswerButtons(version: Version, standing: Standing, on.toggle: Bool) {
  live path = version.path
  live size = space.rounded(version.details.size.megabytes)
  live decision = calls.deciding_on(version)
  var open: Form? = none

  task report {
    restart on @open

    on.toggle(@open is not none)
  }

  fn give(answer: Answer, is_dead_end: Bool, note: Note) {
    await Server.answers.give(@decision.seen, answer, note)
    @open = none
    toasts.show(describe(answer, is_dead_end), kind: :success)
  }

  <div class="row answers" role="group" aria-label="Your answer about {@path}">
    <button class="is-claimed" on.click={@open = :keep}>
      <Icon name={icons.bookmark}/>"Keep it"
    </button>
    <button class="is-released" on.click={@open = :release}>
      <Icon name={icons.check}/>"It can go"
    </button>
    <button class="is-waiting" on.click={@open = :refer}>
      <Icon name={icons.corner_down_right}/>"Ask someone else"
    </button>
  </div>
  match @open {
    some(:keep) => {
      <FormDialog title="Keep this folder?" path={@path} on.close={@open = none}>
        <form on.submit={await give(:keep, is_dead_end: false, form)}>
          <p>"You'll be recorded as the keeper of its {@size}."</p>
          <NoteField/>
          <FormButtons submit="Yes, keep it" on.cancel={@open = none}/>
        </form>
      </FormDialog>
    }
    some(:release) => {
      <FormDialog title="Let this folder go?" path={@path} on.close={@open = none}>
        <form on.submit={await give(:release, is_dead_end: false, form)}>
          <ReleaseWarning size={@size}/>
          <NoteField/>
          <FormButtons submit="Yes, it can go" on.cancel={@open = none}/>
        </form>
      </FormDialog>
    }
    some(:refer) => {
      <FormDialog title="Who should we ask?" path={@path} on.close={@open = none}>
        <ReferralForm
          id={version.id}
          standing={standing}
          on.refer={await give(:refer(value.colleague), value.is_dead_end, value.note)}
          on.cancel={@open = none}
        />
      </FormDialog>
    }
    none => {}
  }
}

data Referral { colleague: Person, is_dead_end: Bool, note: Note }

view ReferralForm(id: Text, standing: Standing, on.refer: Referral, on.cancel) {
  // A list of questions comes without their trails. Until this has come, nobody could be warned.
  live fetched = Server.folders.one(id)
  var name = ""
  var address = ""
  live is_dead_end = @fetched is some(folder)
    and Email.read(@address.trim()) is some(typed)
    and is_on_trail(folder, typed)

  fn refer(colleague: Person, note: Note) {
    await on.refer(Referral { colleague, is_dead_end: @is_dead_end, note })
  }

  fn name_myself() {
    :waiting(me) = standing else return
    (@name, @address) = (me.name, "{me.email}")
  }

  <form on.submit={await refer(form)}>
    <PersonFields group="colleague" name={edit @name} address={edit @address}/>
    if @is_dead_end {
      <p class="alert warning" role="status">
        "That address is already on this folder's trail, so nobody new will be asked. The folder will be marked as orphaned, for the help desk to look into."
      </p>
    } else {
      <p>
        <button type="button" class="link" on.click={name_myself()}>
          "I can't think of anyone"
        </button>
      </p>
    }
    <NoteField/>
    <FormButtons
      submit={if @is_dead_end { "Mark it as orphaned" } else { "Pass the question on" }}
      is_ready={@fetched is not none or @fetched.failure is not none}
      on.cancel={on.cancel()}
    />
  </form>
}

fn is_on_trail(folder: ShownFolder, address: Email) -> Bool {
  folder.steps.any(step => step.move is :ask(asked) | :refer(asked) and asked.email == address)
}

fn describe(answer: Answer, is_dead_end: Bool) -> Text {
  match answer {
    :keep => "Thank you. The folder is yours to keep."
    :release => "Thank you. The folder is released."
    :refer(_) if is_dead_end => "Thank you. The folder is now orphaned."
    :refer(colleague) => "Thank you. We're now asking {colleague.name}."
  }
}
