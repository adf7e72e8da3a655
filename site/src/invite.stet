// A button and its dialog, for inviting someone by email.
import icons { Icon }
import widgets/dialog
import widgets/toasts
import ../../src/people
import ../../src/roles { Role }
import ./layout
import ./form_parts

pub view InviteButton(label: Str, offers_roles: Bool) {
  var is_open = false

  <button class="primary" on.click={@is_open = true}><Icon name={icons.user_plus}/>{label}</button>
  if @is_open {
    <dialog.Dialog aria-label="Invitation" on.close={@is_open = false}>
      <h2>{label}</h2>
      <form
        on.submit={
          await Server.people.invite(form)
          toasts.show("They'll get an email with a link to choose a password.", kind: :success)
          @is_open = false
        }
      >
        <form_parts.Field label="Their name" name="name" required autofocus autocomplete="off"/>
        <form_parts.Field
          label="Their email"
          name="email"
          type="email"
          required
          autocomplete="off"
        />
        if offers_roles {
          <label>
            "Their role"
            <select name="role">
              for role in Role.all key role { <option value={role}>{role.name}</option> }
            </select>
          </label>
          <small class="muted">
            "An admin can demote or disable any other admin, including you."
          </small>
        } else {
          <input type="hidden" name="role" value="worker"/>
        }
        <footer>
          <button class="primary">"Invite"</button>
          <button type="button" on.click={@is_open = false}>"Cancel"</button>
        </footer>
      </form>
    </dialog.Dialog>
  }
}
