// A user's own account.
import editing { Draft }
import widgets/toasts
import ../../src/account
import ../../src/profile { Profile }
import ./layout { Field, Shell }

view AccountScreen() at "/account" in Shell {
  live mine = await Server.profile.mine()

  <title>"Your account"</title>
  <header>
    <h1>"Your account"</h1>
    // This waits for unfinished saves itself, and holds even if the tab is closed meanwhile.
    <button on.click={Server.sign_out("/")}>"Sign out"</button>
  </header>
  <div class="columns">
    <section><h2>"About you"</h2><ProfileForm saved={@mine}/></section>
    <section><h2>"Password"</h2><PasswordForm/></section>
  </div>
}

view ProfileForm(saved: Profile) {
  var draft = Draft.of(saved)

  <form
    edits={edit @draft}
    key={0}
    on.submit={
      await Server.profile.update(form)
      toasts.show("Saved.", kind: :success)
    }
  >
    <Field label="Name" value={edit @draft.name} required autocomplete="name"/>
    <div>
      <Field label="Phone number" value={edit @draft.phone} type="tel" autocomplete="tel"/>
      <small class="muted">
        "If you represent a village, rangers and the committee can see this."
      </small>
    </div>
    <button class="primary">"Save"</button>
  </form>
}

view PasswordForm() {
  <form
    on.submit={
      await Server.account.change_password(form)
      form.reset()
      toasts.show("Your password has been changed.", kind: :success)
    }
  >
    <Field
      label="Current password"
      name="old_password"
      type="password"
      required
      autocomplete="current-password"
    />
    <Field
      label="New password"
      name="new_password"
      type="password"
      required
      autocomplete="new-password"
    />
    <button>"Change password"</button>
  </form>
}
