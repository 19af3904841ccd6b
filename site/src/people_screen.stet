// The staff's list of accounts. For anyone else the query is refused, and they get the error page.
import widgets/dialog
import widgets/toasts
import ../../src/account
import ../../src/people { EndedInvitation, Person }
import ../../src/roles { Role }
import ./layout { Field, Layout }

// The invitations that an admin's changes have ended. It's here so that it outlasts a link.
var ended: List<EndedInvitation> = []

view PeopleScreen() at "/people" in Layout {
  live everyone = await Server.people.list()
  live is_admin = await Server.account.is_admin()

  <title>"People"</title>
  <h1>"People"</h1>
  <ul class="list">
    for person in @everyone { <PersonRow person={person} is_admin={@is_admin}/> }
  </ul>
  if not @ended.is_empty() { <EndedInvitations/> }
  <h2>"Invite someone"</h2>
  <form
    class="card short-form"
    on.submit={
      await Server.people.invite(form)
      form.reset()
    }
  >
    <Field label="Their name" name="name" required autocomplete="off"/>
    <Field label="Their email" name="email" type="email" required autocomplete="off"/>
    <label>
      "Their role"
      <select name="role">
        for role in Role.all.filter(it => @is_admin or it is :customer) key role {
          <option value={role}>{role.name}</option>
        }
      </select>
    </label>
    if @is_admin {
      <p class="muted">"An admin can demote or disable any other admin, including you."</p>
    }
    <button class="primary">"Invite"</button>
  </form>
}

fn tell_of(invitations: [EndedInvitation]) {
  if invitations.is_empty() { return }
  @ended.extend(invitations)
  count = invitations.size.with_noun("invitation has", "invitations have")
  toasts.show("{count} ended. See People for which.", kind: :warning)
}

// Taking the focus brings it into view, however long the list of people is.
view EndedInvitations() {
  <div class="alert warning stack ended" key={@ended.size} tabindex="-1" autofocus>
    <strong>"These invitations have ended. Send again any that you still want."</strong>
    for i, invitation in @ended key i {
      <p>"{invitation.name} ({invitation.email}), as {invitation.role.name}"</p>
    }
    <div><button on.click={@ended.clear()}>"Dismiss this list"</button></div>
  </div>
}

view PersonRow(person: Person, is_admin: Bool) {
  // Enabling the account again doesn't restore its reservations, so this asks first.
  fn disable() {
    detail = "They'll be signed out, and their open reservations will be put back."
    if await dialog.confirm(
      "Disable {person.name} ({person.email})?",
      detail,
      accept: "Disable",
      is_destructive: true,
    ) {
      tell_of(await Server.people.set_disabled(person.id, true))
    }
  }

  <li tabindex="-1">
    <div>
      "{person.name} ({person.email})"
      <small>
        {person.role.name}
        if person.is_invited { ", invited" }
      </small>
    </div>
    if person.may_change {
      for role in Role.all.filter(it => is_admin and it != person.role) key role {
        <button
          aria-label="Make {person.email} {role.name}"
          on.click={tell_of(await Server.people.set_role(person.id, role))}
        >
          "Make {role.name}"
        </button>
      }
      verb = if person.is_disabled { "Enable" } else { "Disable" }
      <button
        aria-label="{verb} {person.email}"
        on.click={
          if person.is_disabled {
            _ = await Server.people.set_disabled(person.id, false)
          } else {
            await disable()
          }
        }
      >
        {verb}
      </button>
      if person.is_invited {
        <button
          aria-label="Delete {person.email}"
          on.click={await Server.people.withdraw(person.id)}
        >
          "Delete"
        </button>
      }
    }
  </li>
}
