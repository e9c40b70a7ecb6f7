// Every folder that this person has been asked about, and what became of it.
import extra/data_table
import ../../src/folders
import ./batch_actions { ChooseAllButton, WithChoiceBar }
import ./choice { choosing }
import ./folder_table { FolderCell, pick_of }
import ./layout { Shell }

// This outlasts the screen, so that looking at one folder doesn't lose it.
live choice = choosing()

view TrailsScreen() at "/trails" in Shell {
  live rows = await Server.folders.my_trails()
  live table =
    data_table.table(@rows, row => row.id, folder_table.columns(), default_sort: "-moved_at")

  task follow_rows {
    restart on @rows

    @choice.narrow_to(@rows.map(pick_of))
  }

  <title>"Your trails"</title>
  <header>
    <hgroup>
      <h1>"Your trails"</h1>
      <p>"Each folder that you've been asked about, and where its question went."</p>
    </hgroup>
  </header>
  <WithChoiceBar choice={@choice} verbs={[:take_back]}>
    view toolbar() {
      <data_table.Toolbar table={@table}>
        <ChooseAllButton
          matches={@table.total else 0}
          on.choose={@choice.add(@table.matching_rows().map(pick_of))}
        />
      </data_table.Toolbar>
    }
    <data_table.Table
      table={@table}
      label="Your trails"
      empty="You haven't been asked about any folder."
    >
      view cell(folder, field) {
        <FolderCell choice={@choice} folder={folder} field={field}/>
      }
    </data_table.Table>
    <data_table.Footer table={@table}/>
  </WithChoiceBar>
}
