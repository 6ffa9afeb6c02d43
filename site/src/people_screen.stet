// The forester's list of accounts. Anyone else is refused, and gets the error page.
import avatar { Avatar }
import editing { Draft }
import icons { Icon }
import unicode
import extra/data_table { DataTable, column }
import widgets/dialog
import widgets/menus
import widgets/toasts
import ../../src/account { UserName }
import ../../src/people { Person }
import ../../src/roles { Role }
import ./disabling { disable }
import ./kit_parts { Chips }
import ./layout { Field, Shell }
import ./searchable { searchable, searching_shown }

view PeopleScreen() at "/people" in Shell {
  live everyone = await Server.people.list()
  live columns = searching_shown([
    column("record.name", "Name", also_shows: ["record.email"]),
    column("record.role", "Role", filter: true),
    column("brings", "Tools and verified training", cell_class: "wrap", has_data: false),
    data_table.actions_column("Actions"),
  ])
  live rows = @everyone.map(it => searchable(it, row_texts(it)))
  live table = data_table.table(@rows, it => it.record.id, @columns, default_sort: "record.name")
  var is_inviting = false

  <title>"People"</title>
  <header>
    <hgroup>
      <h1>"People"</h1>
      <p>"Admit those who join by themselves at your desk, or invite people here."</p>
    </hgroup>
    <button class="primary" on.click={@is_inviting = true}>"Invite someone"</button>
  </header>
  <DataTable table={@table} label="People">
    view cell(row, field) {
      person = row.record
      match field {
        "record.name" => <NameCell person={person}/>
        "record.role" => <RoleCell person={person}/>
        "brings" => <Chips items={person.kit.items()}/>
        else => if person.may_change { <PersonMenu person={person}/> }
      }
    }
  </DataTable>
  if @is_inviting { <InviteDialog on.close={@is_inviting = false}/> }
}

fn row_texts(person: Person) -> List<Text> {
  own: List<Text> = [initials(person.name), person.name, person.email, person.role.label]
  own + badges(person).map(it => Text(it.label)) + person.kit.items().map(it => it.label())
}

// The letters in an Avatar.
fn initials(name: Str) -> Text {
  letters = unicode.words(name).list().map(it => Text(unicode.first_graphemes(it, 1)))
  if letters.size > 2 { letters[0] + letters[letters.size - 1] } else { letters.join("") }
}

table Badge | label: Str     | tone: Literal {
  invited   | "Invited"      | ""
  waiting   | "Not admitted" | "warning"
  disabled  | "Disabled"     | "danger"
}

fn badges(person: Person) -> List<Badge> {
  Badge.all.filter(it => match it {
    :invited => person.is_invited
    :waiting => not person.is_admitted
    :disabled => person.is_disabled
  })
}

view NameCell(person: Person) {
  <div class="person">
    <Avatar name={person.name}/>
    <div><strong>{person.name}</strong><small>{person.email}</small></div>
  </div>
}

view RoleCell(person: Person) {
  <span class="row">
    {person.role.label}
    for badge in badges(person) { <span class="badge {badge.tone}">{badge.label}</span> }
  </span>
}

view PersonMenu(person: Person) {
  var is_renaming = false

  fn set_role(role: Role, detail: Str) {
    if await dialog.confirm("Make {person.name} a {role.name}?", detail: detail, accept: "Yes") {
      await Server.people.set_role(person.id, role)
    }
  }

  <menus.Menu class="ghost icon" aria-label="Manage {person.email}">
    view label() { <Icon name={icons.ellipsis}/> }
    <menus.MenuItem on.click={@is_renaming = true}>"Change name"</menus.MenuItem>
    if person.role is :resident {
      <menus.MenuItem on.click={await set_role(:forester, about_promotion)}>
        "Make a forester"
      </menus.MenuItem>
    } else {
      <menus.MenuItem on.click={await set_role(:resident, "")}>"Make a resident"</menus.MenuItem>
    }
    if person.is_disabled {
      <menus.MenuItem on.click={await Server.people.set_disabled(person.id, false)}>
        "Enable account"
      </menus.MenuItem>
    } else {
      <menus.MenuItem on.click={await disable(person.id, person.name)}>
        "Disable account"
      </menus.MenuItem>
    }
    if person.is_invited {
      <menus.MenuItem on.click={await Server.people.withdraw(person.id)}>
        "Withdraw invitation"
      </menus.MenuItem>
    }
  </menus.Menu>
  if @is_renaming {
    <RenameDialog
      id={person.id}
      name={person.name}
      email={person.email}
      on.close={@is_renaming = false}
    />
  }
}

view RenameDialog(id: Text, name: UserName, email: Str, on.close) {
  var draft = Draft.of(name)

  <dialog.Dialog aria-label="Change name" on.close={on.close()}>
    <form
      edits={edit @draft}
      key={id}
      on.submit={
        await Server.people.rename(id, form)
        on.close()
      }
    >
      <hgroup><h2>"Change name"</h2><p>{email}</p></hgroup>
      <Field label="Their name" value={edit @draft} required autocomplete="off"/>
      <footer>
        <button type="button" on.click={on.close()}>"Cancel"</button>
        <button class="primary">"Save name"</button>
      </footer>
    </form>
  </dialog.Dialog>
}

const about_promotion = "Their coming outings will be cancelled. A forester can demote or disable any other, including you."

view InviteDialog(on.close) {
  <dialog.Dialog aria-label="Invitation" on.close={on.close()}>
    <form
      on.submit={
        await Server.people.invite(form)
        toasts.show("The invitation is on its way.", kind: :success)
        on.close()
      }
    >
      <h2>"Invite by email"</h2>
      <Field label="Their name" name="name" required autocomplete="off"/>
      <Field label="Their email" name="email" type="email" required autocomplete="off"/>
      <label>
        "Their role"
        <select name="role">
          for role in Role.all { <option value={role}>{role.label}</option> }
        </select>
      </label>
      <footer>
        <button type="button" on.click={on.close()}>"Cancel"</button>
        <button class="primary">"Send invitation"</button>
      </footer>
    </form>
  </dialog.Dialog>
}
