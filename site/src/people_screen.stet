// The officers' list of accounts. For anyone else the query is refused, and they get the error
// page.
import widgets/dialog
import ../../share/names { as_read }
import ../../src/account
import ../../src/people { Person }
import ../../src/roles { Role }
import ./layout { Field, Shell }

view PeopleScreen() at "/people" in Shell {
  live everyone = await Server.people.list()
  live is_admin = await Server.account.is_admin()
  live shared_names = names_of_several(@everyone)

  <title>"People"</title>
  <h1>"People"</h1>
  <ul class="list">
    for person in @everyone {
      <PersonRow
        person={person}
        has_namesake={@shared_names.has(as_read(person.name))}
        is_admin={@is_admin}
      />
    }
  </ul>
  <h2>"Invite someone"</h2>
  <form
    class="card narrow-form"
    on.submit={
      await Server.people.invite(form)
      form.reset()
    }
  >
    <Field label="Their name" name="name" required autocomplete="off"/>
    <Field label="Their email" name="email" type="email" required autocomplete="off"/>
    <label>
      "Their role"
      <select name="role">
        for role in Role.all.filter(it => @is_admin or it is :builder) key role {
          <option value={role}>{role.name}</option>
        }
      </select>
    </label>
    if @is_admin {
      <p class="muted">"An admin can demote or disable any other admin, including you."</p>
    }
    <button class="primary">"Invite"</button>
  </form>
}

fn names_of_several(everyone: [Person]) -> Set<Text> {
  var seen = Set<Text>(), shared = Set<Text>()
  for name in everyone.map(person => as_read(person.name)) {
    if seen.has(name) { shared.add(name) } else { seen.add(name) }
  }

  shared
}

view PersonRow(person: Person, has_namesake: Bool, is_admin: Bool) {
  fn approve() {
    if await dialog.confirm(
      "Approve {person.name}?",
      detail: "Check that {person.email} is this firm's own address. An approval covers every tender, and can't be taken back.",
      accept: "Approve the firm",
    ) {
      await Server.people.approve(person.id)
    }
  }

  <li tabindex="-1">
    <div class.waiting-firm={person.is_waiting}>
      "{person.name} ({person.email})"
      <small>
        {person.role.name}
        if person.is_invited { ", invited" }
      </small>
      if person.is_waiting {
        <span class="row">
          <span class="badge warning">"Waiting for approval"</span>
          if has_namesake {
            <span class="badge danger">"Another account has this name"</span>
          }
        </span>
      }
    </div>
    if person.is_waiting {
      <button aria-label="Approve {person.email}" on.click={await approve()}>"Approve"</button>
    }
    if person.may_change {
      for role in Role.all.filter(it => is_admin and it != person.role) key role {
        <button
          aria-label="Make {person.email} {role.name}"
          on.click={await Server.people.set_role(person.id, role)}
        >
          "Make {role.name}"
        </button>
      }
      verb = if person.is_disabled { "Enable" } else { "Disable" }
      <button
        aria-label="{verb} {person.email}"
        on.click={await Server.people.set_disabled(person.id, not person.is_disabled)}
      >
        {verb}
      </button>
      if person.is_invited {
        <button
          aria-label="Delete {person.email}"
          on.click={await Server.people.withdraw(person.id)}
        >
          "Delete"
        </button>
      }
    }
  </li>
}
