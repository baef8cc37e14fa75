// The leads' list of accounts. For anyone else the query is refused, and they get the error page.
import avatar { Avatar }
import icons { Icon }
import widgets/menus
import ../../src/people { Person }
import ../../src/roles { Role }
import ./layout { Field, Shell }

const crew_roles: List<Role> = [:carpenter, :viewer, :lead]

view PeopleScreen() at "/people" in Shell {
  live everyone = await Server.people.list()

  <title>"Crew"</title>
  <main class="flow">
    <h1>"Crew"</h1>
    <div class="columns">
      <section class="wide">
        <h2>"In the shop"</h2>
        <ul class="list">
          for person in @everyone { <PersonRow person={person}/> }
        </ul>
      </section>
      <section><h2>"Invite someone"</h2><InviteForm/></section>
    </div>
  </main>
}

view InviteForm() {
  <form
    on.submit={
      await Server.people.invite(form)
      form.reset()
    }
  >
    <Field label="Their name" name="name" required autocomplete="off"/>
    <Field label="Their email" name="email" type="email" required autocomplete="off"/>
    <label>
      "Their role"
      <select name="role">
        for role in crew_roles key role { <option value={role}>{role.name}</option> }
      </select>
    </label>
    <p class="muted">
      "A viewer can only watch, which suits the wall display. A lead can demote or disable any other lead, including you."
    </p>
    <button class="primary">"Invite"</button>
  </form>
}

view PersonRow(person: Person) {
  <li tabindex="-1">
    <Avatar name={person.name}/>
    <div>{person.name}<small>{person.email}</small></div>
    if person.is_invited { <span class="badge">"invited"</span> }
    if person.is_disabled { <span class="badge danger">"disabled"</span> }
    <span class="badge" class.warning={person.role is :waiting}>{person.role.name}</span>
    if person.role is :waiting and not person.is_disabled {
      <button
        aria-label="Let {person.email} in"
        on.click={await Server.people.set_role(person.id, :carpenter)}
      >
        "Let in"
      </button>
    }
    if person.may_change { <PersonMenu person={person}/> }
  </li>
}

view PersonMenu(person: Person) {
  <menus.Menu class="ghost icon" aria-label="Change {person.email}">
    view label() { <Icon name={icons.ellipsis}/> }
    for role in crew_roles if role != person.role key role {
      <menus.MenuItem on.click={await Server.people.set_role(person.id, role)}>
        "Make {role.name}"
      </menus.MenuItem>
    }
    <menus.MenuItem on.click={await Server.people.set_disabled(person.id, not person.is_disabled)}>
      if person.is_disabled { "Enable" } else { "Disable" }
    </menus.MenuItem>
    if person.is_invited {
      <menus.MenuItem on.click={await Server.people.withdraw(person.id)}>
        "Withdraw the invitation"
      </menus.MenuItem>
    }
  </menus.Menu>
}
