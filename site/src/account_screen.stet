// A user's own account.
import ../../src/account
import ../../src/notices
import ./layout { Field, Shell }

view AccountScreen() at "/account" in Shell {
  live wants_mail = await Server.notices.are_wanted()
  var is_changed = false

  <title>"Your account"</title>
  <h1>"Your account"</h1>
  <label>
    <input
      type="checkbox"
      role="switch"
      checked={@wants_mail}
      on.change={await Server.notices.set_wanted(checked)}
    />
    "Email me about my library's requests"
  </label>
  <form
    class="card password"
    on.submit={
      @is_changed = false
      await Server.account.change_password(form)
      form.reset()
      @is_changed = true
    }
  >
    <Field
      label="Current password"
      name="old_password"
      type="password"
      required
      autocomplete="current-password"
    />
    <Field
      label="New password"
      name="new_password"
      type="password"
      required
      autocomplete="new-password"
    />
    <button class="primary">"Change password"</button>
    <p role="status">
      if @is_changed { "Your password has been changed." }
    </p>
  </form>
}
