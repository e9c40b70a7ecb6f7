// The bar that says what's chosen, and the dialog in which a batch is previewed and confirmed.
import calls { Seen }
import widgets/dialog
import widgets/toasts
import ../../share/batch_limit
import ../../share/person { Person }
import ../../share/space
import ../../src/batch { Action }
import ../../src/summary { Pick }
import ../../src/trail { Note }
import ../../src/unmailed
import ./batch_preview { Preview, PreviewGroups }
import ./choice { choosing }
import ./forms { FormButtons, NoteField, PersonFields }

pub table Verb | label: Str            | title: Str                | submit: Str      | done: Str {
  keep         | "Keep it"             | "Keep these folders?"     | "Yes, keep"      | "Kept"
  release      | "It can go"           | "Let these folders go?"   | "Yes, release"   | "Released"
  refer        | "Ask someone else"    | "Who should we ask?"      | "Yes, refer"     | "Referred"
  take_back    | "Take back my answer" | "Take back your answers?" | "Yes, take back" | "Took back your answer about"
  ask          | "Ask someone new"     | "Who should be asked?"    | "Yes, ask about" | "Asked about"
  delete       | "Record as deleted"   | "Have they been deleted?" | "Yes, record"    | "Recorded the deletion of"
}

// This is none if the verb has to name someone first.
table Verb.action(self) -> Action? {
  :keep          => :keep
  :release       => :release
  :take_back     => :take_back
  :delete        => :delete
  :refer or :ask => none
}

// A batch keeps the choice that it began with, whatever becomes of the list behind its dialog.
data Batch { verb: Verb, chosen: List<Pick>, preview: Preview? = none }

// A deletion's warnings come with its preview, so that it can't be confirmed before they're shown.
// `DeletionGroups` then keeps them up to date.
fn fetch_preview(chosen: [Pick], action: Action) -> Preview {
  ids = chosen.map(it => it.id)
  var preview = Preview { action, chosen, verdicts: await Server.batch.preview(ids, action) }
  if action is :delete {
    preview.unmailed_keepers = await Server.unmailed.keepers(ids)
  }

  preview
}

// Goes around a list. Tab reaches the bar before the rows, but it shows below them so that none
// moves.
pub view WithChoiceBar(choice: choosing, verbs: [Verb], toolbar: view(), children: view()) {
  var open: Batch? = none
  var refused_count: Int? = none
  live count = choice.folders.size

  fn begin(verb: Verb) {
    if batch_limit.refusal(@count) is not none {
      @refused_count = @count
      return
    }

    var begun = Batch { verb, chosen: choice.folders }
    if verb.action() is some(action) { begun.preview = await fetch_preview(begun.chosen, action) }
    @open = begun
  }

  <div class="choosing">
    toolbar()
    <div
      id="chosen"
      class="bar"
      class.none={@count == 0}
      role="group"
      aria-label="Chosen folders"
      tabindex="-1"
    >
      <strong role="status">
        if @count > 0 {
          "{@count.with_noun("folder", "folders")} chosen, {space.rounded(choice.megabytes)}"
        }
      </strong>
      <small class="hint muted">"Enter comes here"</small>
      if @count > 0 {
        <div class="row">
          for verb in verbs {
            <button on.click={await begin(verb)}>{verb.label}</button>
          }
        </div>
        <button class="ghost" aria-label="Clear the choice" on.click={choice.clear()}>
          "Clear"
        </button>
      }
      if @refused_count == @count and batch_limit.refusal(@count) is some(reason) {
        <p class="danger" role="alert">{reason}</p>
      }
    </div>
    children()
  </div>
  if @open is some(begun) {
    <BatchDialog
      begun={begun}
      on.close={@open = none}
      on.save={
        @open = none
        choice.clear()
      }
    />
  }
}

pub view ChooseAllButton(matches: Int, on.choose) {
  <button disabled={matches == 0} on.click={await on.choose()}>
    "Choose all {matches.with_commas()}"
  </button>
}

view BatchDialog(begun: Batch, on.close, on.save) {
  var preview = begun.preview
  var name = ""
  var address = ""
  var typed_note = ""

  fn name_person(named: Person) {
    action: Action = if begun.verb is :ask { :ask(named) } else { :refer(named) }
    @preview = await fetch_preview(begun.chosen, action)
    Window.focus("batch-preview")
  }

  fn confirm(note: Note) {
    shown = copy @preview else return

    // allow(unchecked-edit): no refresh changes a preview, so it's just what they read.
    await Server.batch.confirm(Seen.of(shown.verdicts), shown.action, note) catch refused {
      if refused.code != "changed_elsewhere" { fail refused }
      @preview = shown.replaced_by((await fetch_preview(shown.chosen, shown.action)).verdicts)
      Window.focus("batch-preview")

      // The form stays busy, so that a double press can't confirm a preview that nobody has read.
      await sleep(1s)
      return
    }

    toasts.show(
      "{begun.verb.done} {shown.planned().size.with_noun("folder", "folders")}.",
      kind: :success,
    )
    await on.save()
  }

  <dialog.AlertDialog aria-label={begun.verb.title} class="form-dialog" on.close={on.close()}>
    <hgroup>
      <h2>{begun.verb.title}</h2>
      <p>
        "You chose {begun.chosen.size.with_noun("folder", "folders")}. Nothing is saved until you confirm."
      </p>
    </hgroup>
    if @preview is some(preview) {
      count = preview.planned().size
      // allow(unchecked-edit): the note is only what they've typed.
      <form on.submit={await confirm(form)}>
        <div
          id="batch-preview"
          class="stack"
          role="group"
          aria-label="Preview"
          tabindex="-1"
          autofocus
        >
          if preview.changed is not none {
            <p class="alert warning" role="alert">
              "Nothing was saved, since the last preview was out of date. In this new one, each folder that has changed is marked."
            </p>
          }
          if preview.action is :refer(named) | :ask(named) {
            <p>
              "You named " <b>{named.name}</b> " ({named.email}). "
              <button type="button" class="link" on.click={@preview = none}>
                "Name someone else"
              </button>
            </p>
          }
          <PreviewGroups preview={preview}/>
        </div>
        if count == 0 {
          <p>"Every folder is left out, so there's nothing to confirm."</p>
          <footer><button type="button" on.click={on.close()}>"Close"</button></footer>
        } else {
          <NoteField value={edit @typed_note}/>
          <FormButtons
            submit="{begun.verb.submit} {count.with_noun("folder", "folders")}"
            on.cancel={on.close()}
          />
        }
      </form>
    } else {
      <form on.submit={await name_person(form)}>
        <PersonFields group="named" name={edit @name} address={edit @address}/>
        <FormButtons submit="Preview" on.cancel={on.close()}/>
      </form>
    }
  </dialog.AlertDialog>
}
