// Staff add to their choice by pasting paths.
import widgets/dialog
import ../../src/pasting { Pasted }
import ./choice { choosing }
import ./forms { FormButtons }

pub view PasteDialog(choice: choosing, on.close) {
  var report: Pasted? = none

  fn choose(paths: Text) {
    pasted = await Server.pasting.look_up(paths)
    choice.add(pasted.found)
    if pasted.unlisted.is_empty() { await on.close() } else { @report = pasted }
  }

  <dialog.AlertDialog aria-label="Paste paths" class="form-dialog" on.close={on.close()}>
    <h2>"Paste paths"</h2>
    if @report is some(pasted) {
      <div class="stack">
        <p role="alert">
          "Chose {pasted.found.size.with_noun("folder", "folders")}. {pasted.unlisted.size.with_noun("path isn't", "paths aren't")} listed, and chose nothing:"
        </p>
        <ul class="long-list" tabindex="0" aria-label="Paths that aren't listed">
          for i, typed in pasted.unlisted key i row_height 32 { <li class="path">{typed}</li> }
        </ul>
        <div><button class="primary" autofocus on.click={on.close()}>"Done"</button></div>
      </div>
    } else {
      <form on.submit={await choose(form)}>
        <label>
          "Paths, one to a line"
          <textarea class="path" name="paths" aria-label="Paths" wrap="off" required></textarea>
          <small>"These are added to what you've chosen."</small>
        </label>
        <FormButtons submit="Choose them" on.cancel={on.close()}/>
      </form>
    }
  </dialog.AlertDialog>
}
