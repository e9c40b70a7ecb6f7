// Staff paste or choose a spreadsheet, check what it would do, and list its folders.
import calls
import router
import uploads
import extra/data_table
import widgets/toasts
import ../../share/space
import ../../src/importing { PreviewLine }
import ./layout { Shell }
import ./parts { PathText }

const example = """
  path,size,email,name,last_used,description
  /projects/ocean,1.5T,ann.lee@example.edu,Ann Lee,2021-06-30,Tide models
  /scratch/maize,820 GB,b.chen@example.edu
  """

// A sheet, and what the server said of its lines.
data Checked { text: Text, lines: List<PreviewLine> }

view ImportScreen() at "/import" in Shell {
  var text = ""
  var checked: Checked? = none

  fn check() {
    sent = copy @text
    @checked = Checked { text: sent, lines: (await Server.importing.preview(sent)).lines }
  }

  action load(files: List<File>) {
    restart if running

    file = files.first() else return
    @text = await Files.read_text(file) else fail calls.invalid(
      "That file isn't plain text. Save it as CSV (UTF-8), or paste its cells."
    )
    await check()
  }

  <title>"Import folders"</title>
  <header>
    <hgroup>
      <h1>"Import folders"</h1>
      <p>"Nothing is listed, and nobody is asked, until you've seen what each line would do."</p>
    </hgroup>
  </header>
  <uploads.DropZone on.files={load(value)}>
    <form class="sheet-form" on.submit={await check()}>
      <label>
        "Paste a spreadsheet, or drop a CSV file here"
        <textarea
          class="path"
          aria-label="Spreadsheet"
          placeholder={example}
          wrap="off"
          value={edit @text}
          required
        ></textarea>
        <small>
          "The first line names the columns. It needs path, size and email, which is the last known user's. It may also have name, last_used and description."
        </small>
      </label>
      <div class="row">
        <button class.primary={@checked?.text != @text}>"Check it"</button>
        <uploads.FileButton accept=".csv,.tsv,.txt" multiple={false} on.files={load(value)}>
          "Choose a file"
        </uploads.FileButton>
      </div>
    </form>
  </uploads.DropZone>
  if @checked is some(checked) and checked.text == @text { <Preview checked={checked}/> }
}

view Preview(checked: Checked) {
  live ready = checked.lines.filter(line => line.problem is none)
  live folders = @ready.size.with_noun("folder", "folders")
  live people = Set.of(@ready.filter_map(line => line.email)).size.with_noun("person", "people")
  live decision = calls.deciding_on(@ready.map(line => line.number))
  live skipped = checked.lines.size - @ready.size
  live columns = [
    data_table.column("number", "Line", width: 96),
    data_table.column("path", "Folder", cell_class: "wrap"),
    data_table.column("megabytes", "Size"),
    data_table.column("problem", "What will happen", cell_class: "wrap"),
  ]
  live table = data_table.table(
    checked.lines,
    line => "{line.number}",
    @columns,
    default_sort: "problem,number",
  )

  fn run() {
    done = "Listed {@folders}."
    await Server.importing.run(checked.text, @decision.seen)
    toasts.show(done, kind: :success)
    router.push("/folders?sort=-moved_at")
  }

  <section>
    <header>
      <hgroup>
        <h2>
          "{@folders} to list, {space.rounded(@ready.sum(line => line.megabytes else 0))} in all"
        </h2>
        if @skipped > 0 {
          <p class="danger">"{@skipped.with_noun("line", "lines")} will be skipped."</p>
        }
      </hgroup>
      if not @ready.is_empty() {
        <button class="primary" on.click={await run()}>"List {@folders} and ask {@people}"</button>
      }
    </header>
    <data_table.Table
      table={@table}
      label="Lines"
      empty="The sheet has no folders."
      cell={LineCell}
    />
    <data_table.Footer table={@table}/>
  </section>
}

view LineCell(line: PreviewLine, field: Text) {
  match field {
    "number" => "{line.number}"
    "path" => <PathText path={line.path}/>
    "megabytes" => if line.megabytes is some(size) { "{space.rounded(size)}" }
    else => {
      if line.problem is some(problem) { <span class="danger">{problem}</span> }
      if line.email is some(address) { "Ask {address}" }
    }
  }
}
