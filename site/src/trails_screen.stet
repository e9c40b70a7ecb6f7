// Every folder that this person has been asked about, and what became of it.
import extra/data_table { DataTable }
import ../../src/folders
import ./folder_table { FolderCell }
import ./layout { Shell }

view TrailsScreen() at "/trails" in Shell {
  live rows = await Server.folders.my_trails()
  live table =
    data_table.table(@rows, row => row.id, folder_table.columns(), default_sort: "-moved_at")

  <title>"Your trails"</title>
  <header>
    <hgroup>
      <h1>"Your trails"</h1>
      <p>"Each folder that you've been asked about, and where its question went."</p>
    </hgroup>
  </header>
  <DataTable
    table={@table}
    label="Your trails"
    empty="You haven't been asked about any folder."
    cell={FolderCell}
  />
}
