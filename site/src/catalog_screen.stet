// Staff search, filter and sort every folder. The address keeps what they chose.
import icons { Icon }
import extra/data_table { Query }
import ../../share/space
import ../../src/catalog
import ./batch_actions { ChooseAllButton, WithChoiceBar }
import ./choice { choosing }
import ./folder_table { FolderCell, pick_of }
import ./layout { Shell }
import ./parts { ListingButtons }
import ./paste_dialog { PasteDialog }

// This outlasts the screen, so that looking at one folder doesn't lose it.
live choice = choosing()

fn query_of(search: Str, filter: Str, sort: Str, page: Int, page_size: Int) -> Query {
  Query { search, filter, sort, page, page_size }
}

view CatalogScreen(
  edit search: Text = "",
  edit filter: Text = "",
  edit sort: Text = "",
  edit page: Int = 1,
  edit page_size: Int = 25,
) at "/folders" in Shell {
  var is_pasting = false
  live query = query_of(@search, @filter, @sort, @page, @page_size)

  // These two can't use `@query`. They're fetched before the view is drawn, when it has only its
  // parameters. src/catalog.stet says why there are two.
  live searched = await Server.catalog.search(query_of(@search, @filter, @sort, @page, @page_size))
  live left_behind =
    await Server.catalog.search_left_behind(query_of(@search, @filter, @sort, @page, @page_size))
  live found = @left_behind else @searched

  live table = data_table.table(
    @found.page.rows,
    row => row.id,
    folder_table.columns(),
    @query,
    default_sort: "-megabytes",
    server_total: @found.page.total,
    is_loading: @found.page.query != @query,
    own_filters: ["on_disk", "keeper", "asked"],
    on.query: (@search, @filter, @sort, @page, @page_size) = value.parts(),
  )

  task follow_rows {
    restart on @found.page.rows

    @choice.refresh(@found.page.rows.map(pick_of))
  }

  fn download() {
    sheet = await Server.catalog.sheet(@query)

    // Excel needs the mark at the start to read the text as UTF-8.
    Files.download(Files.from_bytes("folders.csv", "text/csv", "\u{feff}{sheet}"))
  }

  <title>"Folders"</title>
  <header>
    <hgroup>
      <h1>"Folders"</h1>
      <p>
        "{@found.page.total.with_noun("folder", "folders")}, {space.rounded(@found.megabytes)} in all"
      </p>
    </hgroup>
    <ListingButtons/>
  </header>
  <WithChoiceBar choice={@choice} verbs={[:ask, :delete]}>
    view toolbar() {
      <data_table.Toolbar table={@table}>
        view filters() {
          <label>
            <input
              type="checkbox"
              checked={@query.filter_value("on_disk") != ""}
              on.change={@table.show(
                @query.with_filter_value("on_disk", if checked { "yes" } else { "" })
              )}
            />
            "Hide deleted"
          </label>
          <label>
            <input
              type="checkbox"
              checked={@query.filter_value("keeper") == "disabled"}
              on.change={@table.show(
                @query.with_filter_value("keeper", if checked { "disabled" } else { "" })
              )}
            />
            "Keeper is disabled"
          </label>
          asked = @query.filter_value("asked")
          if asked != "" {
            <button
              aria-label="Stop showing only those waiting on {asked}"
              on.click={@table.show(@query.with_filter_value("asked", ""))}
            >
              "Waiting on {asked}" <Icon name={icons.x}/>
            </button>
          }
        }
        <button on.click={await download()}><Icon name={icons.download}/>"Download"</button>
        <button on.click={@is_pasting = true}>"Paste paths"</button>
        <ChooseAllButton
          matches={@found.page.total}
          on.choose={@choice.add(await Server.catalog.picks(@query))}
        />
      </data_table.Toolbar>
    }
    <data_table.Table table={@table} label="Folders" empty="No folders have been listed yet.">
      view cell(folder, field) {
        <FolderCell choice={@choice} folder={folder} field={field}/>
      }
    </data_table.Table>
    <data_table.Footer table={@table}/>
  </WithChoiceBar>
  if @is_pasting {
    <PasteDialog choice={@choice} on.close={@is_pasting = false}/>
  }
}
