// Staff correct what's known about a folder. Its path stays, since the answers were about that.
import editing { Draft }
import ../../src/listing
import ../../src/shown { ShownFolder }
import ./forms { FormButtons, FormDialog }
import ./layout { Field }

pub view DetailsEditor(folder: ShownFolder, on.close) {
  var draft = Draft.of(folder.version.details)

  <FormDialog title="Correct the details" path={folder.version.path} on.close={on.close()}>
    <form
      edits={edit @draft}
      key={folder.version.id}
      on.submit={
        await Server.listing.correct(folder.version.id, form)
        on.close()
      }
    >
      if folder.standing is :released(releaser) {
        <p class="alert warning" role="status">
          "{releaser.name} let this folder go with these details. If you change any of them, it will no longer be released, and {releaser.name} will be asked again."
        </p>
      }
      <div class="field-pair">
        <Field label="Size" value={edit @draft.size} required/>
        <Field label="Last used (optional)" type="date" value={edit @draft.last_used}/>
      </div>
      <Field label="What's in it (optional)" value={edit @draft.description}/>
      <FormButtons submit="Save" on.cancel={on.close()}/>
    </form>
  </FormDialog>
}
