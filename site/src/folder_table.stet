// The columns and cells that every table of folders has.
import icons { Icon }
import extra/data_table { Column }
import widgets/relative_time { RelativeTime }
import ../../share/space
import ../../share/status { Status }
import ../../src/summary { Pick, Summary }
import ./choice { Tick, choosing }
import ./parts { PathText, StatusBadge }

pub fn columns() -> List<Column> {
  statuses = Status.all.map(it => data_table.FilterOption { value: it.name, label: it.label })
  [
    data_table.column("path", "Folder", cell_class: "wrap", also_shows: ["description"]),
    data_table.column("megabytes", "Size", searchable: false),
    data_table.column("status", "Status", options: statuses),
    data_table.column("names", "Trail", sortable: false, cell_class: "wrap"),
    data_table.column("moved_at", "Last step", searchable: false),
  ]
}

pub fn pick_of(folder: Summary) -> Pick {
  Pick { id: folder.id, path: folder.path, megabytes: folder.megabytes }
}

pub view FolderCell(choice: choosing, folder: Summary, field: Text) {
  match field {
    "path" => <PathCell
      choice={choice}
      folder={pick_of(folder)}
      description={folder.description}
      is_row_link={true}
    />
    "megabytes" => "{space.rounded(folder.megabytes)}"
    "status" => {
      <StatusBadge status={folder.status}/>
      if folder.is_deleted { <small class="muted">" deleted"</small> }
    }
    "names" => <TrailChain folder={folder}/>
    else => <RelativeTime at={folder.moved_at} is_past={true}/>
  }
}

// With `is_row_link`, a press anywhere on the row opens the folder.
pub view PathCell(choice: choosing, folder: Pick, description: Str, is_row_link: Bool = false) {
  <div class="ticked">
    <Tick choice={choice} folder={folder}/>
    <div class="two-lines">
      <a class.row-link={is_row_link} href="/folders/{folder.id}"><PathText path={folder.path}/></a>
      if not description.is_blank() { <small class="muted">{description}</small> }
    </div>
  </div>
}

// A trail on one line. Its last name has the status's color, and a dead end turns back.
pub view TrailChain(folder: Summary) {
  <span class="chain is-{folder.status.name}">
    for i, name in folder.names key i {
      is_last = i == folder.names.size - 1
      if i == 1 and folder.skipped > 0 {
        <span class="hop">
          <Icon name={icons.arrow_right}/>
          <span class="sr-only">"then "</span>
          "{folder.skipped.with_commas()} more"
        </span>
      }
      <span class="hop" class.last={is_last}>
        if is_last and folder.status is :orphaned {
          <Icon name={icons.undo_2}/>
          <span class="sr-only">"back to "</span>
        } else if i > 0 {
          <Icon name={icons.arrow_right}/>
          <span class="sr-only">"then "</span>
        }
        {name}
      </span>
    }
  </span>
}
