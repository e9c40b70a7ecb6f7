// Staff correct what's known about a folder. Its path stays, since the answers were about that.
import editing { Draft }
import ../../src/listing
import ../../src/shown { Version }
import ./forms { FormButtons, FormDialog }
import ./layout { Field }

pub view DetailsEditor(version: Version, on.close) {
  var draft = Draft.of(version.details)

  <FormDialog title="Correct the details" path={version.path} on.close={on.close()}>
    <form
      edits={edit @draft}
      key={version.id}
      on.submit={
        await Server.listing.correct(version.id, form)
        on.close()
      }
    >
      <div class="field-pair">
        <Field label="Size" value={edit @draft.size} required/>
        <Field label="Last used (optional)" type="date" value={edit @draft.last_used}/>
      </div>
      <Field label="What's in it (optional)" value={edit @draft.description}/>
      <FormButtons submit="Save" on.cancel={on.close()}/>
    </form>
  </FormDialog>
}
