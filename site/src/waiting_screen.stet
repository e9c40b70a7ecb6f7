// Staff see whose answers they're waiting for, and remind them.
import email { Email }
import extra/data_table { DataTable, Query }
import widgets/relative_time { RelativeTime }
import widgets/toasts
import ../../share/space
import ../../src/waiting { Awaited }
import ./layout { Shell }

view WaitingScreen() at "/waiting" in Shell {
  live people = await Server.waiting.people()
  live columns = [
    data_table.column("name", "Person", also_shows: ["email"]),
    data_table.column("folders", "Folders"),
    data_table.column("megabytes", "Size", searchable: false),
    data_table.column("since", "First asked", searchable: false),
    data_table.column("delivery", "Last mail", searchable: false),
    data_table.actions_column("Remind", width: 110),
  ]
  live table = data_table.table(@people, person => person.email, @columns, default_sort: "since")

  <title>"Waiting on"</title>
  <header>
    <hgroup>
      <h1>"Waiting on {@people.size.with_noun("person", "people")}"</h1>
      <p>
        "Each gets two weekly reminders. Silence never releases a folder, so if someone has left, open theirs and ask someone new."
      </p>
    </hgroup>
  </header>
  <DataTable
    table={@table}
    label="People being asked"
    empty="Nobody has an open question."
    cell={PersonCell}
  />
}

view PersonCell(person: Awaited, field: Text) {
  fn remind() {
    await Server.waiting.remind(Email.read(person.email) else panic("the server wrote it from one"))
    toasts.show("A reminder is on its way to {person.name}.", kind: :success)
  }

  live filter = Query {}.with_filter_value("asked", person.email).filter

  match field {
    "name" => {
      <div class="two-lines">
        <a href="/folders?filter={@filter}">{person.name}</a>
        <small class="muted">{person.email}</small>
      </div>
    }
    "folders" => "{person.folders}"
    "megabytes" => "{space.rounded(person.megabytes)}"
    "since" => <RelativeTime at={person.since} is_past={true}/>
    "delivery" => match person.delivery {
      some(:accepted(at)) => <RelativeTime at={at} is_past={true}/>
      some(:refused(_)) => <span class="badge danger">"Couldn't be sent"</span>
      none => <span class="muted">"None yet"</span>
    }
    else => <button class="small" aria-label="Remind {person.email}" on.click={await remind()}>
      "Remind"
    </button>
  }
}
