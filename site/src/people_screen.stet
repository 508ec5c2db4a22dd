// Finance's list of accounts. For anyone else the query is refused, and they get the error page.
import fields
import icons { Icon }
import extra/data_table
import widgets/dialog
import widgets/menus
import ../../src/account
import ../../src/people { Person }
import ../../src/roles { Role }
import ./layout { Field, Shell }

// Search reads only a row's fields, so its marks are one. It finds each by its case's name.
data Row { person: Person, marks: List<Mark> }

Row is fields.Fields

table Mark | label: Str | tone: Literal {
  invited  | "Invited"  | ""
  disabled | "Disabled" | "danger"
}

fn Row.new(person: Person) -> Row {
  var marks = List<Mark>()
  if person.is_invited { marks.push(:invited) }
  if person.is_disabled { marks.push(:disabled) }
  Row { person, marks }
}

view PeopleScreen() at "/people" in Shell {
  live everyone = await Server.people.list()
  live is_admin = await Server.account.is_admin()
  live columns = [
    data_table.column("person.name", "Name", also_shows: ["marks"]),
    data_table.column("person.email", "Email"),
    data_table.column("person.role", "Role"),
    data_table.actions_column("Actions"),
  ]
  live rows = @everyone.map(person => Row(person))
  live table = data_table.table(@rows, row => row.person.id, @columns, default_sort: "person.name")
  var is_inviting = false

  <title>"People"</title>
  <header>
    <hgroup>
      <h1>"People"</h1>
      <p>"Invite someone, and then give them a boss in the " <a href="/chain">"chain"</a> "."</p>
    </hgroup>
    <button class="primary" on.click={@is_inviting = true}>
      <Icon name={icons.user_plus}/>"Invite someone"
    </button>
  </header>
  <div class="row"><data_table.Search table={@table}/></div>
  <data_table.Table table={@table} label="Accounts">
    view cell(row, field) {
      <Cell person={row.person} marks={row.marks} field={field} is_admin={@is_admin}/>
    }
  </data_table.Table>
  if @table.page_count > 1 { <data_table.Footer table={@table}/> }
  if @is_inviting {
    <Invitation is_admin={@is_admin} on.close={@is_inviting = false}/>
  }
}

view Cell(person: Person, marks: List<Mark>, field: Str, is_admin: Bool) {
  match field {
    "person.name" => {
      "{person.name} "
      for mark in marks { <span class="badge {mark.tone}">{mark.label}</span> }
    }
    "person.email" => "{person.email}"
    "person.role" => <span class="role">{person.role.name}</span>
    else => <PersonMenu person={person} is_admin={is_admin}/>
  }
}

view PersonMenu(person: Person, is_admin: Bool) {
  <menus.Menu class="ghost icon small" aria-label="Change {person.email}">
    view label() { <Icon name={icons.ellipsis}/> }
    <menus.MenuLink href="/chain?person={person.id}">"Set boss and limit"</menus.MenuLink>
    if person.may_change {
      for role in Role.all.filter(it => is_admin and it != person.role) key role {
        <menus.MenuItem on.click={await Server.people.set_role(person.id, role)}>
          "Make {role.name}"
        </menus.MenuItem>
      }
      <menus.MenuItem
        on.click={await Server.people.set_disabled(person.id, not person.is_disabled)}
      >
        if person.is_disabled { "Enable" } else { "Disable" }
      </menus.MenuItem>
      if person.is_invited {
        <menus.MenuItem on.click={await Server.people.withdraw(person.id)}>
          "Withdraw invitation"
        </menus.MenuItem>
      }
    }
  </menus.Menu>
}

view Invitation(is_admin: Bool, on.close) {
  <dialog.Dialog aria-label="An invitation" on.close={on.close()}>
    <form
      on.submit={
        await Server.people.invite(form)
        await on.close()
      }
    >
      <h2>"Who is joining?"</h2>
      <Field label="Their name" name="name" required autocomplete="off"/>
      <Field label="Their email" name="email" type="email" required autocomplete="off"/>
      <label>
        "Their role"
        <select name="role">
          for role in Role.all.filter(it => is_admin or it is :employee) key role {
            <option value={role}>{role.name}</option>
          }
        </select>
      </label>
      if is_admin {
        <p class="muted">"An admin can demote or disable any other admin, including you."</p>
      }
      <footer>
        <button type="button" on.click={on.close()}>"Cancel"</button>
        <button class="primary">"Invite"</button>
      </footer>
    </form>
  </dialog.Dialog>
}
