// Staff paste or choose a spreadsheet, check what it would do, and list or update its folders.
import calls
import router
import uploads
import extra/data_table
import widgets/toasts
import ../../share/space
import ../../src/importing { Change, Preview, PreviewLine }
import ../../src/sheet { UnreadColumn }
import ./layout { Shell }
import ./parts { PathText }
import ./timeline { dated }

const example = """
  path,size,email,name,last_used,description
  /projects/ocean,1.5T,ann.lee@example.edu,Ann Lee,2021-06-30,Tide models
  /scratch/maize,820 GB,b.chen@example.edu
  """

// What was sent to be checked, and what the server said of it.
data Checked { text: Text, is_updating: Bool, preview: Preview }

view ImportScreen() at "/import" in Shell {
  var text = ""
  var is_updating = false
  var checked: Checked? = none

  live is_checked = @checked?.text == @text and @checked?.is_updating == @is_updating

  fn check() {
    // The form can be changed while the server is answering.
    (sent, was_ticked) = (copy @text, @is_updating)
    preview = await Server.importing.preview(sent, was_ticked)
    @checked = Checked { text: sent, is_updating: was_ticked, preview }
  }

  action load(files: List<File>) {
    restart if running

    file = files.first() else return
    @text = await Files.read_text(file) else fail calls.invalid(
      "That file isn't plain text. Save it as CSV (UTF-8), or paste its cells."
    )
    await check()
  }

  <title>"Import folders"</title>
  <header>
    <hgroup>
      <h1>"Import folders"</h1>
      <p>"Nothing is saved, and nobody is asked, until you've seen what each line would do."</p>
    </hgroup>
  </header>
  <uploads.DropZone on.files={load(value)}>
    <form class="sheet-form" on.submit={await check()}>
      <label>
        "Paste a spreadsheet, or drop a CSV file here"
        <textarea
          class="path"
          aria-label="Spreadsheet"
          placeholder={example}
          wrap="off"
          value={edit @text}
          required
        ></textarea>
        <small>
          if @is_updating {
            "The first line names the columns. It needs path and size, and may have last_used. A new folder also needs email, and may have name and description."
          } else {
            "The first line names the columns. It needs path, size and email, which is the last known user's. It may also have name, last_used and description."
          }
        </small>
      </label>
      <label>
        <input
          type="checkbox"
          data-never-store=""
          checked={edit @is_updating}
          on.change={@checked = none}
        />
        "Update folders that are already listed"
      </label>
      <div class="row">
        <button class.primary={not @is_checked}>"Check it"</button>
        <uploads.FileButton accept=".csv,.tsv,.txt" multiple={false} on.files={load(value)}>
          "Choose a file"
        </uploads.FileButton>
      </div>
    </form>
  </uploads.DropZone>
  if @checked is some(checked) and @is_checked { <CheckedSheet checked={checked}/> }
}

view CheckedSheet(checked: Checked) {
  live lines = checked.preview.lines
  live ready = @lines.filter(line => line.effect is :list)
  live changes = @lines.filter_map(line => line.change)
  live folders = folder_count(@ready.size)
  live new_size = space.rounded(@ready.sum(line => line.megabytes else 0))
  live asked = Set.of(@lines.filter_map(line => line.email)).size
  live decision = calls.deciding_on(@ready.map(line => line.number))
  live skipped = @lines.count(line => line.effect is :skip)
  live unchanged = @lines.count(line => line.effect is :unchanged)
  live outcome: Text = if checked.is_updating { "effect" } else { "problem" }
  live columns = [
    data_table.column("number", "Line", width: 96),
    data_table.column("path", "Folder", cell_class: "wrap"),
    data_table.column("megabytes", "Size"),
    data_table.column(@outcome, "What will happen", cell_class: "wrap"),
  ]
  live table =
    data_table.table(@lines, line => "{line.number}", @columns, default_sort: "{@outcome},number")

  fn run() {
    done = report(@ready.size, @changes.size)
    Checked { text, is_updating, preview } = checked
    await Server.importing.run(text, @decision.seen, is_updating, preview.fingerprint)
    toasts.show(done, kind: :success)
    router.push("/folders?sort=-moved_at")
  }

  <section>
    <header>
      <hgroup>
        if checked.is_updating {
          <h2>
            "{@ready.size.with_commas()} to list, {@changes.size.with_commas()} to update, {@unchanged.with_commas()} unchanged, {@skipped.with_commas()} skipped"
          </h2>
          if not @ready.is_empty() { <p>"New folders: {@new_size} in all."</p> }
          if not @changes.is_empty() { <UpdatedTotals changes={@changes}/> }
          if @ready.is_empty() and @changes.is_empty() { <p>"There's nothing to confirm."</p> }
        } else {
          <h2>"{@folders} to list, {@new_size} in all"</h2>
          if @skipped > 0 {
            <p class="danger">"{@skipped.with_noun("line", "lines")} will be skipped."</p>
          }
        }
      </hgroup>
      if not @ready.is_empty() or not @changes.is_empty() {
        <button class="primary" on.click={await run()}>
          {offer(@ready.size, @changes.size, @asked)}
        </button>
      }
    </header>
    unread = checked.preview.unread
    if not unread.is_empty() { <UnreadColumns columns={unread}/> }
    undone = @lines.count(line => line.effect is :ask_again)
    if undone > 0 {
      <p class="alert warning" role="status">
        "{folder_count(undone)} will no longer be released. Whoever let one go with its old details will be asked again."
      </p>
    }
    <data_table.Table
      table={@table}
      label="Lines"
      empty="The sheet has no folders."
      cell={LineCell}
    />
    <data_table.Footer table={@table}/>
  </section>
}

view UnreadColumns(columns: [UnreadColumn]) {
  <div id="unread" class="alert warning" role="status">
    <ul>
      for column in columns {
        <li>
          "“"
          <b class="verbatim">{column.heading}</b>
          "” (column {column.number}) isn't read, since "
          if column.is_repeat {
            "an earlier column has that heading."
          } else {
            "that heading isn't known."
          }
        </li>
      }
    </ul>
  </div>
}

fn folder_count(count: Int) -> Text { count.with_noun("folder", "folders") }

fn offer(listed: Int, updated: Int, asked: Int) -> Text {
  people = asked.with_noun("person", "people")
  match (listed, updated, asked) {
    (_, 0, _) => "List {folder_count(listed)} and ask {people}"
    (0, _, 0) => "Update {folder_count(updated)}"
    (0, _, _) => "Update {folder_count(updated)} and ask {people}"
    else => "List {folder_count(listed)}, update {updated.with_commas()} and ask {people}"
  }
}

fn report(listed: Int, updated: Int) -> Text {
  match (listed, updated) {
    (_, 0) => "Listed {folder_count(listed)}."
    (0, _) => "Updated {folder_count(updated)}."
    else => "Listed {folder_count(listed)} and updated {updated.with_commas()}."
  }
}

view UpdatedTotals(changes: [Change]) {
  live before = space.rounded(changes.sum(change => change.before.size.megabytes))
  live after = space.rounded(changes.sum(change => change.after.size.megabytes))

  <p>"Updated folders: from {@before} to {@after} in all."</p>
}

view LineCell(line: PreviewLine, field: Text) {
  match field {
    "number" => "{line.number}"
    "path" => <PathText path={line.path}/>
    "megabytes" => if line.megabytes is some(size) { "{space.rounded(size)}" }
    else => match line.effect {
      :skip => if line.problem is some(problem) { <span class="danger verbatim">{problem}</span> }
      :list => if line.email is some(address) { "Ask {address}" }
      :update | :ask_again => <span>
        if line.change is some(change) { {describe(change)} }
        if line.email is some(address) { <span class="warning">", and ask {address} again"</span> }
      </span>
      :unchanged => <span class="muted">"Unchanged"</span>
    }
  }
}

// The sizes keep every digit, since two could be rounded to the same one.
fn describe(change: Change) -> Text {
  Change { before, after } = change
  var parts = List<Text>()
  if before.size != after.size { parts.push("the size from {before.size} to {after.size}") }
  if before.last_used != after.last_used {
    parts.push("the last-used date from {dated(before.last_used)} to {dated(after.last_used)}")
  }

  "Update {parts.join(" and ")}"
}
