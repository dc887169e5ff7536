// The engineers' list of accounts. For anyone else the query is refused, and they get the error
// page.
import avatar { Avatar }
import icons { Icon }
import widgets/menus
import widgets/toasts
import ../../src/people { Person }
import ../../src/roles { Role }
import ./layout { Field, Shell }

view PeopleScreen() at "/people" in Shell {
  live everyone = await Server.people.list()

  <title>"People"</title>
  <hgroup>
    <h1>"People"</h1>
    <p>"Attendants report rounds. Engineers also review readings, and set up the dam."</p>
  </hgroup>
  <div class="columns">
    <section class="wide">
      <h2>"Who can sign in"</h2>
      <ul class="list">
        for person in @everyone { <PersonRow person={person}/> }
      </ul>
    </section>
    <section>
      <h2>"Invite someone"</h2>
      <InviteForm/>
    </section>
  </div>
}

view InviteForm() {
  <form
    key={1}
    on.submit={
      await Server.people.invite(form)
      form.reset()
      toasts.show("Their invitation is on its way.", kind: :success)
    }
  >
    <Field label="Their name" name="name" required autocomplete="off"/>
    <Field label="Their email" name="email" type="email" required autocomplete="off"/>
    <div class="field">
      <label>
        "Their role"
        <select name="role">
          for role in Role.all key role { <option value={role}>{title_of(role)}</option> }
        </select>
      </label>
      <small class="muted">"An engineer can demote or disable any other, including you."</small>
    </div>
    <button class="primary">"Invite"</button>
  </form>
}

table title_of(role: Role) -> Str {
  :attendant => "Attendant"
  :engineer  => "Engineer"
}

view PersonRow(person: Person) {
  <li tabindex="-1">
    <Avatar name={person.name}/>
    <div>{person.name} <small>"{title_of(person.role)} · {person.email}"</small></div>
    if person.is_invited { <span class="badge">"Invited"</span> }
    if person.is_disabled { <span class="badge warning">"Disabled"</span> }
    if person.may_change { <PersonMenu person={person}/> }
  </li>
}

view PersonMenu(person: Person) {
  <menus.Menu class="ghost icon" aria-label="Change {person.name}">
    view label() { <Icon name={icons.ellipsis}/> }
    for role in Role.all.filter(it => it != person.role) key role {
      <menus.MenuItem on.click={Server.people.set_role(person.id, role)}>
        "Make an {role.name}"
      </menus.MenuItem>
    }
    <menus.MenuItem on.click={Server.people.set_disabled(person.id, not person.is_disabled)}>
      if person.is_disabled { "Enable" } else { "Disable" }
    </menus.MenuItem>
    if person.is_invited {
      <menus.MenuItem on.click={Server.people.withdraw(person.id)}>
        "Withdraw the invitation"
      </menus.MenuItem>
    }
  </menus.Menu>
}
