// What can be done to a folder, apart from answering. The server says which of these to offer.
import calls
import icons { Icon }
import router
import widgets/dialog
import ../../src/answers
import ../../src/desk
import ../../src/listing
import ../../src/shown { ShownFolder }
import ./details_editor { DetailsEditor }
import ./forms { DeletionWarning, FormButtons, FormDialog, NoteField, PersonFields }
import ./unmailed_warning { UnmailedWarnings }

type Form = ask | record_deletion | take_back | correct

pub view FolderActions(folder: ShownFolder, is_keeper_disabled: Bool) {
  live path = folder.version.path
  live decision = calls.deciding_on(folder.version)
  var open: Form? = none
  var name = ""
  var address = ""

  fn begin_asking() {
    (@name, @address) = ("", "")
    @open = :ask
  }

  fn remove() {
    detail = "This is for a folder that was listed by mistake. Its question is withdrawn."
    if await dialog.confirm(
      "Take {@path} off the list?",
      detail,
      accept: "Take it off",
      is_destructive: true,
    ) {
      await Server.listing.remove(@decision.seen)
      router.replace("/folders")
    }
  }

  <div class="row">
    if folder.allowed.has(:remove) {
      <button on.click={await remove()}>"Take off the list"</button>
    }
    if folder.allowed.has(:correct) {
      <button on.click={@open = :correct}>"Correct details"</button>
    }
    if folder.allowed.has(:take_back) {
      <button on.click={@open = :take_back}>
        <Icon name={icons.rotate_ccw}/>"Take back my answer"
      </button>
    }
    if folder.allowed.has(:redirect) or is_keeper_disabled {
      <button class.primary={folder.standing is :orphaned} on.click={begin_asking()}>
        <Icon name={icons.user_search}/>"Ask someone new"
      </button>
    }
    if folder.allowed.has(:record_deletion) {
      <button class="primary" on.click={@open = :record_deletion}>
        <Icon name={icons.trash_2}/>"Record as deleted"
      </button>
    }
  </div>
  match @open {
    some(:ask) => {
      <FormDialog title="Who should be asked?" path={@path} on.close={@open = none}>
        <form
          on.submit={
            await Server.desk.ask(@decision.seen, form)
            @open = none
          }
        >
          <p>"The folder will wait for their answer, and nobody else will be able to give one."</p>
          <PersonFields group="lead" name={edit @name} address={edit @address}/>
          <NoteField/>
          <FormButtons submit="Ask them" on.cancel={@open = none}/>
        </form>
      </FormDialog>
    }
    some(:record_deletion) => {
      <FormDialog title="Has it been deleted?" path={@path} on.close={@open = none}>
        <form
          on.submit={
            await Server.desk.record_deletion(@decision.seen, form)
            @open = none
          }
        >
          <UnmailedWarnings keepers={folder.unmailed_keepers}/>
          <DeletionWarning/>
          <NoteField/>
          <FormButtons submit="Yes, it's deleted" on.cancel={@open = none}/>
        </form>
      </FormDialog>
    }
    some(:take_back) => {
      <FormDialog title="Take back your answer?" path={@path} on.close={@open = none}>
        <form
          on.submit={
            await Server.answers.take_back(@decision.seen, form)
            @open = none
          }
        >
          <p>
            "The question will be yours to answer again. The trail will still show what you said."
          </p>
          <NoteField/>
          <FormButtons submit="Yes, take it back" on.cancel={@open = none}/>
        </form>
      </FormDialog>
    }
    some(:correct) => <DetailsEditor folder={folder} on.close={@open = none}/>
    none => {}
  }
}
