// The staff's list of accounts. For anyone else the query is refused, and they get the error page.
import icons { Icon }
import extra/data_table { column }
import widgets/dialog
import widgets/menus
import ../../src/account
import ../../src/agencies { ListedAgency }
import ../../src/people { Person }
import ../../src/roles { Role }
import ./forms { DialogButtons, Field }
import ./layout { Shell }

table role_name(role: Role) -> Str {
  :recruiter => "Recruiter"
  :staff     => "Hiring team"
  :admin     => "Admin"
}

table role_powers(role: Role) -> Str {
  :recruiter => "Submits candidates for one agency, and sees only that agency's."
  :staff     => "Sees every candidate, and records applications, interviews and hires."
  :admin     => "Also sets the terms and records payments, and can demote any admin, including you."
}

view PeopleScreen() at "/people" in Shell {
  live everyone = await Server.people.list()
  live all_agencies = await Server.agencies.list()
  live me = await Server.account.me()
  live columns = [
    column("name", "Name", also_shows: ["email"]),
    column("role", "Role"),
    column("agency", "Agency"),
    column("status", "Status", has_data: false),
    data_table.actions_column("Actions"),
  ]
  live table = data_table.table(@everyone, person => person.id, @columns, default_sort: "name")
  var is_inviting = false

  <title>"People"</title>
  <header>
    <hgroup><h1>"People"</h1><p>"Your hiring team, and each agency's recruiters."</p></hgroup>
    <button class="primary" on.click={@is_inviting = true}>
      <Icon name={icons.user_plus}/>"Invite someone"
    </button>
  </header>
  <data_table.Table table={@table} label="People">
    view cell(person, field) {
      match field {
        "name" => <div class="two-lines">
          <strong>{person.name}</strong><small>{person.email}</small>
        </div>
        "role" => "{role_name(person.role)}"
        "status" => <AccountStatus person={person}/>
        "actions" => if person.may_change { <PersonMenu person={person} is_admin={@me.is_admin}/> }
        else => "{@table.cell_text(person, field)}"
      }
    }
  </data_table.Table>
  if @table.page_count > 1 { <data_table.Footer table={@table}/> }
  if @is_inviting {
    <InviteDialog choices={@all_agencies} is_admin={@me.is_admin} on.close={@is_inviting = false}/>
  }
}

view AccountStatus(person: Person) {
  <div class="two-lines">
    if person.is_disabled {
      <span class="status">"Disabled"</span>
    } else if person.is_invited {
      <span class="status warning">"Invited"</span>
    } else {
      <span class="status success">"Active"</span>
    }
    if person.invited_by is some(inviter) {
      <small>
        if person.is_disabled { "Invited by {inviter}" } else { "by {inviter}" }
      </small>
    }
  </div>
}

// A menu's choice, which says how many of the person's invitations it would withdraw.
fn with_count(choice: Str, count: Int) -> Text {
  if count == 0 {
    choice
  } else {
    "{choice} ({count.with_noun("invitation", "invitations")} would end)"
  }
}

view PersonMenu(person: Person, is_admin: Bool) {
  // A choice is offered again while it has invitations left to withdraw, as it may after a flood.
  live offers_demoting = person.role is :admin or person.ended_by_demoting > 0
  live offers_disabling = not person.is_disabled or person.ended_by_disabling > 0

  <menus.Menu aria-label="Change {person.email}" class="ghost icon small">
    view label() { <Icon name={icons.ellipsis}/> }
    if is_admin and @offers_demoting {
      <menus.MenuItem on.click={Server.people.set_role(person.id, :staff)}>
        {with_count("Take away admin", person.ended_by_demoting)}
      </menus.MenuItem>
    } else if is_admin and person.role is :staff {
      <menus.MenuItem on.click={Server.people.set_role(person.id, :admin)}>
        "Make admin"
      </menus.MenuItem>
    }
    <menus.MenuItem on.click={Server.people.set_disabled(person.id, @offers_disabling)}>
      if @offers_disabling { {with_count("Disable", person.ended_by_disabling)} } else { "Enable" }
    </menus.MenuItem>
    if person.is_invited {
      <menus.MenuItem on.click={Server.people.withdraw(person.id)}>
        "Withdraw the invitation"
      </menus.MenuItem>
    }
  </menus.Menu>
}

view InviteDialog(choices: List<ListedAgency>, is_admin: Bool, on.close) {
  var role = Role.recruiter

  <dialog.Dialog aria-label="Invitation" on.close={on.close()}>
    <form
      on.submit={
        await Server.people.invite(form)
        on.close()
      }
    >
      <hgroup>
        <h2>"Invitation"</h2><p>"They'll get a link by email, to choose a password."</p>
      </hgroup>
      <Field label="Their name" name="name" required autocomplete="off"/>
      <Field label="Their email" name="email" type="email" required autocomplete="off"/>
      <div class="field">
        <label>
          "Their role"
          <select name="role" value={edit @role}>
            for choice in Role.all.filter(it => is_admin or it is :recruiter) key choice {
              <option value={choice}>{role_name(choice)}</option>
            }
          </select>
        </label>
        <small class="muted">{role_powers(@role)}</small>
      </div>
      if @role is :recruiter {
        <label>
          "Their agency"
          <select name="agency_id">
            <option value="">
              if choices.is_empty() { "Add an agency first" } else { "Choose…" }
            </option>
            for agency in choices { <option value={agency.id}>{agency.details.name}</option> }
          </select>
        </label>
      }
      <DialogButtons submit="Invite" on.cancel={on.close()}/>
    </form>
  </dialog.Dialog>
}
