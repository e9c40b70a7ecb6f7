// The staff's list of accounts. For anyone else the query is refused, and they get the error page.
import icons { Icon }
import extra/data_table { DataTable }
import widgets/dialog
import widgets/menus { MenuItem }
import ../../src/account
import ../../src/people { Member }
import ../../src/roles { Role }
import ./forms { FormButtons }
import ./layout { Field, Shell }

view PeopleScreen() at "/people" in Shell {
  live everyone = await Server.people.list()
  live is_admin = await Server.account.is_admin()
  live columns = [
    data_table.column("name", "Name"),
    data_table.column("email", "Email"),
    data_table.column("role", "Role", filter: true),
    data_table.actions_column("Change"),
  ]
  live table = data_table.table(@everyone, person => person.id, @columns, default_sort: "-role")
  var is_inviting = false

  <title>"People"</title>
  <header>
    <hgroup>
      <h1>"People"</h1>
      <p>
        "Staff are the help desk, and see every folder. Anyone who is asked about one can join by themselves."
      </p>
    </hgroup>
    <button class="primary" on.click={@is_inviting = true}>
      <Icon name={icons.user_plus}/>"Invite someone"
    </button>
  </header>
  <DataTable table={@table} label="People">
    view cell(person, field) {
      match field {
        "role" => {
          {person.role.name}
          if person.is_invited { ", invited" }
          if person.is_disabled { ", disabled" }
        }
        "actions" => if person.may_change { <MemberMenu person={person} is_admin={@is_admin}/> }
        else => "{@table.cell_text(person, field)}"
      }
    }
  </DataTable>
  if @is_inviting {
    <InviteDialog is_admin={@is_admin} on.close={@is_inviting = false}/>
  }
}

view MemberMenu(person: Member, is_admin: Bool) {
  <menus.Menu class="ghost icon" aria-label="Change {person.email}">
    view label() { <Icon name={icons.ellipsis}/> }
    for role in Role.all.filter(it => is_admin and it != person.role) key role {
      <MenuItem on.click={await Server.people.set_role(person.id, role)}>
        "Make {role.name}"
      </MenuItem>
    }
    <MenuItem on.click={await Server.people.set_disabled(person.id, not person.is_disabled)}>
      if person.is_disabled { "Enable" } else { "Disable" }
    </MenuItem>
    if person.is_invited {
      <MenuItem on.click={await Server.people.withdraw(person.id)}>
        "Withdraw the invitation"
      </MenuItem>
    }
  </menus.Menu>
}

view InviteDialog(is_admin: Bool, on.close) {
  <dialog.AlertDialog aria-label="Invite someone" class="form-dialog" on.close={on.close()}>
    <h2>"Invite someone"</h2>
    <form
      on.submit={
        await Server.people.invite(form)
        on.close()
      }
    >
      <Field label="Their name" name="name" required autocomplete="off"/>
      <Field label="Their email" name="email" type="email" required autocomplete="off"/>
      <label>
        "Their role"
        <select name="role">
          for role in Role.all.filter(it => is_admin or it is :member) key role {
            <option value={role}>{role.name}</option>
          }
        </select>
      </label>
      if is_admin {
        <p class="muted">"An admin can demote or disable any other admin, including you."</p>
      }
      <FormButtons submit="Invite" on.cancel={on.close()}/>
    </form>
  </dialog.AlertDialog>
}
