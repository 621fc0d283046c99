// A user's own account.
import ../../src/account
import ../../src/buildings
import ../../src/profile
import ./layout { Field, Shell }
import ./profile_forms { ProfileCard, RollCard }

view AccountScreen() at "/account" in Shell {
  live mine = await Server.profile.mine()
  live listed = await Server.buildings.list()

  <title>"Your account"</title>
  <h1>"Your account"</h1>
  <div class="columns top">
    if @mine.is_from_roll {
      <RollCard mine={@mine} listed={@listed}/>
    } else {
      <ProfileCard mine={@mine} listed={@listed}/>
    }
    <PasswordForm/>
  </div>
}

view PasswordForm() {
  var is_changed = false

  <form
    class="card"
    on.submit={
      @is_changed = false
      await Server.account.change_password(form)
      form.reset()
      @is_changed = true
    }
  >
    <h2>"Your password"</h2>
    <Field
      label="Current password"
      name="old_password"
      type="password"
      required
      autocomplete="current-password"
    />
    <Field
      label="New password"
      name="new_password"
      type="password"
      required
      autocomplete="new-password"
    />
    <button>"Change password"</button>
    <p role="status">
      if @is_changed { "Your password has been changed." }
    </p>
  </form>
}
