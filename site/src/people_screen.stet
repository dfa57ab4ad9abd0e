// The coordinators' list of accounts. For anyone else the query is refused, and they get the error
// page.
import editing { Draft }
import icons { Icon }
import extra/data_table
import widgets/menus { Menu, MenuItem }
import ../../src/account
import ../../src/libraries { ListedLibrary }
import ../../src/people { Person }
import ../../src/roles { Role }
import ./layout { Field, FormButtons, FormDialog, Shell }

view PeopleScreen() at "/people" in Shell {
  live everyone = await Server.people.list()
  live group = await Server.libraries.list()
  live is_admin = await Server.account.is_admin()
  live columns = [
    data_table.column("name", "Name", also_shows: ["email"]),
    data_table.column("library", "Library"),
    data_table.column("role", "Role"),
    data_table.actions_column("Manage"),
  ]
  live table = data_table.table(@everyone, person => person.id, @columns, default_sort: "name")
  var is_inviting = false
  var moved_id: Text? = none

  <title>"People"</title>
  <header>
    <hgroup>
      <h1>"People"</h1><p>"Each librarian borrows and lends for the library they work at."</p>
    </hgroup>
    <button class="primary" on.click={@is_inviting = true}>"Invite someone"</button>
  </header>
  <data_table.Search table={@table}/>
  <data_table.Table table={@table} label="Accounts">
    view cell(person, field) {
      match field {
        "name" => <div>
          <strong>{person.name}</strong><small class="muted">{person.email}</small>
        </div>
        "library" => if person.library_id is none {
          <span class="muted">"No library"</span>
        } else {
          {person.library}
        }
        "role" => <RoleBadges person={person}/>
        else => <PersonMenu person={person} is_admin={@is_admin} on.move={@moved_id = person.id}/>
      }
    }
  </data_table.Table>
  <data_table.Footer table={@table}/>
  if @is_inviting {
    <Invitation group={@group} is_admin={@is_admin} on.close={@is_inviting = false}/>
  }
  if @everyone.first_where(person => person.id == @moved_id) is some(person) {
    <WorkplaceEditor person={person} group={@group} on.close={@moved_id = none}/>
  }
}

view RoleBadges(person: Person) {
  <div class="row tight">
    {person.role.name}
    if person.is_invited { <span class="badge">"Invited"</span> }
    if person.is_disabled { <span class="badge danger">"Disabled"</span> }
  </div>
}

view PersonMenu(person: Person, is_admin: Bool, on.move) {
  <Menu class="ghost icon" aria-label="Manage {person.name}">
    view label() { <Icon name={icons.ellipsis}/> }
    <MenuItem on.click={on.move()}>"Change library"</MenuItem>
    if person.may_change {
      for role in Role.all.filter(it => is_admin and it != person.role) key role {
        <MenuItem on.click={await Server.people.set_role(person.id, role)}>
          "Make {role.name}"
        </MenuItem>
      }
      <MenuItem on.click={await Server.people.set_disabled(person.id, not person.is_disabled)}>
        if person.is_disabled { "Enable" } else { "Disable" }
      </MenuItem>
      if person.is_invited {
        <MenuItem on.click={await Server.people.withdraw(person.id)}>
          "Withdraw invitation"
        </MenuItem>
      }
    }
  </Menu>
}

view Invitation(group: [ListedLibrary], is_admin: Bool, on.close) {
  <FormDialog title="New invitation" on.close={on.close()}>
    <form
      on.submit={
        await Server.people.invite(form)
        on.close()
      }
    >
      <Field label="Their name" name="name" required autocomplete="off"/>
      <Field label="Their email" name="email" type="email" required autocomplete="off"/>
      <label>"Works at" <select name="library_id"><LibraryOptions group={group}/></select></label>
      <label>
        "Their role"
        <select name="role">
          for role in Role.all.filter(it => is_admin or it is :librarian) key role {
            <option value={role}>{role.name}</option>
          }
        </select>
      </label>
      if is_admin {
        <p class="muted">"An admin can demote or disable any other admin, including you."</p>
      }
      <FormButtons submit="Invite" on.cancel={on.close()}/>
    </form>
  </FormDialog>
}

view WorkplaceEditor(person: Person, group: [ListedLibrary], on.close) {
  var draft = Draft.of(person.library_id)

  <FormDialog title="Where does {person.name} work?" on.close={on.close()}>
    <form
      edits={edit @draft}
      key={person.id}
      on.submit={
        await Server.people.set_library(person.id, form)
        on.close()
      }
    >
      <label>"Works at" <select value={edit @draft}><LibraryOptions group={group}/></select></label>
      <FormButtons submit="Save" on.cancel={on.close()}/>
    </form>
  </FormDialog>
}

view LibraryOptions(group: [ListedLibrary]) {
  <option value="">"No library"</option>
  for library in group {
    <option value={library.id}>{library.details.name}</option>
  }
}
