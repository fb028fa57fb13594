// The lead's list of accounts. For anyone else the query is refused, and they get the error page.
import avatar { Avatar }
import editing { Draft }
import icons { Icon }
import extra/data_table { DataTable }
import widgets/menus
import widgets/toasts
import ../../src/people { Invitee, Naming, Person, Withdrawn }
import ../../src/roles { Role }
import ./form_dialog { FormDialog }
import ./job_parts { listed }
import ./layout { Field, Shell }

view PeopleScreen() at "/people" in Shell {
  live everyone = await Server.people.list()
  live columns = [
    data_table.column("name", "Name"),
    data_table.column("email", "Email"),
    data_table.column("role", "Role", filter: true),
    data_table.actions_column("Actions", width: 140),
  ]
  live table = data_table.table(@everyone, person => person.id, @columns, default_sort: "role")
  var is_inviting = false
  var renamed_id: Text? = none

  <title>"People"</title>
  <header>
    <hgroup>
      <h1>"People"</h1><p>"Someone who joins by themselves sees nothing until you let them in."</p>
    </hgroup>
    <button class="primary" on.click={@is_inviting = true}>
      <Icon name={icons.plus}/>"Invite someone"
    </button>
  </header>
  <DataTable table={@table} label="People">
    view cell(person, field) {
      <PersonCell person={person} field={field} on.rename={@renamed_id = person.id}/>
    }
  </DataTable>
  if @is_inviting {
    <InvitationDialog everyone={@everyone} on.close={@is_inviting = false}/>
  }
  if @everyone.first_where(it => it.id == @renamed_id) is some(person) {
    <NameEditor person={person} on.close={@renamed_id = none}/>
  }
}

view PersonCell(person: Person, field: Str, on.rename) {
  match field {
    "name" => <span class="row"><Avatar name={person.name}/>{person.name}</span>
    "email" => "{person.email}"
    "role" => <span class="row">
      <span class="badge" class.warning={person.role is :waiting}>{person.role.name}</span>
      if person.invited_by is some(sender) {
        <span class="muted">"invited by {sender}"</span>
      } else if person.is_invited {
        <span class="muted">"invited"</span>
      }
      if person.is_disabled { <span class="muted">"disabled"</span> }
    </span>
    else => <PersonActions person={person} on.rename={on.rename()}/>
  }
}

view PersonActions(person: Person, on.rename) {
  <div class="row row-buttons" tabindex="-1">
    if person.role is :waiting and not person.is_disabled {
      <button
        class="small"
        aria-label="Let in {person.email}"
        on.click={await set_role(person, :engineer)}
      >
        "Let in"
      </button>
    }
    <menus.Menu class="ghost icon small" aria-label="Change {person.email}">
      view label() { <Icon name={icons.ellipsis}/> }
      <menus.MenuItem on.click={on.rename()}>"Rename"</menus.MenuItem>
      if person.may_change {
        for role in Role.all.filter(it => it != person.role and it is not :waiting) key role {
          <menus.MenuItem on.click={await set_role(person, role)}>
            "Make {role.name}"
          </menus.MenuItem>
        }
        <menus.MenuItem on.click={await set_disabled(person, not person.is_disabled)}>
          if person.is_disabled { "Enable" } else { "Disable, and free their jobs" }
        </menus.MenuItem>
      }
      if person.is_invited {
        <menus.MenuItem on.click={await Server.people.withdraw(person.id)}>
          "Withdraw invitation"
        </menus.MenuItem>
      }
    </menus.Menu>
  </div>
}

fn set_role(take person: Person, role: Role) {
  announce(person.name, await Server.people.set_role(person.id, person.role, role))
}

fn set_disabled(take person: Person, is_disabled: Bool) {
  announce(person.name, await Server.people.set_disabled(person.id, is_disabled))
}

// This stays until it's dismissed, since those addresses are no longer listed anywhere.
fn announce(sender: Str, withdrawn: [Withdrawn]) {
  if withdrawn.is_empty() { return }
  whose = listed(withdrawn.map(it => "{it.name} ({it.email}, {it.role.name})"), "and")
  went = if withdrawn.size == 1 { "invitation was" } else { "invitations were" }
  toasts.show(
    "{sender}'s unused {went} withdrawn. You can invite {whose} again.",
    kind: :warning,
    duration: 0s,
  )
}

view NameEditor(person: Person, on.close) {
  var draft = Draft.of(Naming { name: person.name })

  <FormDialog aria-label="Rename" on.close={on.close()}>
    <form
      edits={edit @draft}
      key={person.id}
      on.submit={
        await Server.people.rename(person.id, form)
        on.close()
      }
    >
      <h2>"Rename {person.name}"</h2>
      <Field label="New name" value={edit @draft.name} required autocomplete="off" autofocus/>
      <p class="muted">"All that they've done so far will show this name too."</p>
      <footer>
        <button type="button" on.click={on.close()}>"Cancel"</button>
        <button class="primary">"Save"</button>
      </footer>
    </form>
  </FormDialog>
}

view InvitationDialog(everyone: List<Person>, on.close) {
  live invitees =
    everyone.filter(it => it.is_invited).map(it => Invitee { id: it.id, role: it.role })

  <FormDialog aria-label="New invitation" on.close={on.close()}>
    <form
      on.submit={
        await Server.people.invite(@invitees, form)
        toasts.show("Their invitation is on its way.", kind: :success)
        on.close()
      }
    >
      <h2>"New invitation"</h2>
      <Field label="Their name" name="name" required autocomplete="off" autofocus/>
      <Field label="Their email" name="email" type="email" required autocomplete="off"/>
      <label>
        "Their role"
        <select name="role">
          for role in Role.all.filter(it => it is not :waiting) key role {
            <option value={role}>{role.name}</option>
          }
        </select>
      </label>
      <p class="muted">"A lead can demote or disable any other lead, including you."</p>
      <footer>
        <button type="button" on.click={on.close()}>"Cancel"</button>
        <button class="primary">"Invite"</button>
      </footer>
    </form>
  </FormDialog>
}
