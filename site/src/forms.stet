// Pieces of the forms that add to a trail.
import widgets/combobox
import widgets/dialog
import ../../src/suggestions
import ./layout { Field }
import ./parts { PathText }

// A dialog about one folder. A stray click outside it doesn't lose what was typed.
pub view FormDialog(title: Str, path: Str, on.close, children: view()) {
  <dialog.AlertDialog aria-label={title} class="form-dialog" on.close={on.close()}>
    <hgroup><h2>{title}</h2><p><PathText path={path}/></p></hgroup>
    children()
  </dialog.AlertDialog>
}

pub view FormButtons(submit: Str, is_ready: Bool = true, on.cancel) {
  <footer>
    <button class="primary" disabled={not is_ready}>{submit}</button>
    <button type="button" on.click={on.cancel()}>"Cancel"</button>
  </footer>
}

pub view ReleaseWarning(size: Str) {
  <p>
    "The help desk may then delete all {size} of it, for good. If anyone might still need it, ask them instead."
  </p>
}

pub view DeletionWarning() {
  <p>
    "This doesn't touch the disk. It ends the trail for good, so the release can't be taken back."
  </p>
}

pub view NoteField(...textarea) {
  <div>
    <label>
      "Note (optional)"
      <textarea name="note" aria-label="Note" rows="2" ...></textarea>
      <small>"The help desk and everyone on the trail can read it."</small>
    </label>
  </div>
}

// The form reads these as the Person whose parameter is called `group`.
pub view PersonFields(group: Literal, edit name: Text, edit address: Text) {
  live known = Server.suggestions.people(@name)

  <div class="field-pair">
    <div>
      <label>
        "Their name"
        <combobox.Combobox
          name="{group}.name"
          aria-label="Their name"
          required
          text={@name}
          options={@known else []}
          no_options=""
          on.input={@name = value}
          on.pick={(@name, @address) = (value.name, "{value.email}")}
        >
          view row(person) {
            <span class="two-lines">
              {person.name} <small class="muted">"{person.email}"</small>
            </span>
          }
        </combobox.Combobox>
      </label>
    </div>
    <Field
      label="Their email"
      name="{group}.email"
      type="email"
      value={edit @address}
      required
      autocomplete="off"
    />
  </div>
}
