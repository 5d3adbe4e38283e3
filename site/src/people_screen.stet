// The hydrologists' list of accounts. For anyone else the query is refused, and they get the error
// page.
import editing { Draft }
import locale
import widgets/dialog
import widgets/toasts
import ../../src/people { Person }
import ../../src/roles { Role }
import ../../src/rows { UserName }
import ./layout { Field, Shell }

view PeopleScreen() at "/people" in Shell {
  live everyone = await Server.people.list()

  <title>"People"</title>
  <h1>"People"</h1>
  <ul class="list">
    for person in @everyone { <PersonRow person={person}/> }
  </ul>
  <h2>"Invite someone"</h2>
  <form
    class="card form"
    on.submit={
      await Server.people.invite(form)
      form.reset()
      toasts.show("The invitation is on its way.", kind: :success)
    }
  >
    <Field label="Their name" name="name" required autocomplete="off"/>
    <Field label="Their email" name="email" type="email" required autocomplete="off"/>
    <label>
      "Their role"
      <select name="role">
        for role in Role.all key role {
          <option value={role}>{role.name}</option>
        }
      </select>
    </label>
    <p class="muted">"A hydrologist can demote or disable any other, including you."</p>
    <button class="primary">"Invite"</button>
  </form>
}

view PersonRow(person: Person) {
  var is_renaming = false

  // This stays until it's dismissed, since some of those people may have to be invited again.
  fn say_ended(addresses: [Text]) {
    if addresses.is_empty() { return }
    (noun, verb) = if addresses.size == 1 { ("invitation", "has") } else { ("invitations", "have") }
    toasts.show(
      "{person.name}'s {noun} to {locale.list(addresses)} {verb} ended.",
      kind: :warning,
      duration: 0s,
    )
  }

  <li tabindex="-1">
    <div>
      "{person.name} ({person.email})"
      <small>
        {person.role.name}
        if person.is_invited { ", invited" }
        if person.is_disabled { ", disabled" }
      </small>
    </div>
    <button aria-label="Rename {person.email}" on.click={@is_renaming = true}>"Rename"</button>
    if @is_renaming and UserName.of(person.name) is some(name) {
      <RenameDialog id={person.id} name={name} on.close={@is_renaming = false}/>
    }
    if person.may_change {
      for role in Role.all.filter(it => it != person.role) key role {
        <button
          aria-label="Make {person.email} a {role.name}"
          on.click={say_ended(await Server.people.set_role(person.id, role))}
        >
          "Make a {role.name}"
        </button>
      }
      verb = if person.is_disabled { "Enable" } else { "Disable" }
      <button
        aria-label="{verb} {person.email}"
        on.click={say_ended(await Server.people.set_disabled(person.id, not person.is_disabled))}
      >
        {verb}
      </button>
      if person.is_invited {
        <button
          aria-label="Delete {person.email}"
          on.click={await Server.people.withdraw(person.id)}
        >
          "Delete"
        </button>
      }
    }
  </li>
}

view RenameDialog(id: Text, name: UserName, on.close) {
  var draft = Draft.of(name)

  <dialog.Dialog aria-label="Rename {name}" on.close={on.close()}>
    <form
      edits={edit @draft}
      key={id}
      on.submit={
        await Server.people.rename(id, form)
        on.close()
      }
    >
      <Field label="Name" value={edit @draft} required autofocus/>
      <footer>
        <button class="primary">"Save"</button>
        <button type="button" on.click={on.close()}>"Cancel"</button>
      </footer>
    </form>
  </dialog.Dialog>
}
