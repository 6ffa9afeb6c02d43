// A user's own account.
import editing { Draft }
import widgets/toasts
import ../../src/account
import ../../src/contact
import ../../src/rows/resident { Phone }
import ./layout { Field, Shell }

view AccountScreen() at "/account" in Shell {
  live me = await Server.account.me()
  live phone = await Server.contact.my_phone()

  <title>"Your account"</title>
  <h1>"Your account"</h1>
  <div class="columns">
    <div class="stack">
      if @me.may_rename { <NameForm name={@me.name}/> } else { <FixedName name={@me.name}/> }
      <PhoneForm phone={@phone}/>
    </div>
    <div><PasswordForm/></div>
  </div>
}

view PasswordForm() {
  var is_changed = false

  <form
    class="card"
    on.submit={
      @is_changed = false
      await Server.account.change_password(form)
      form.reset()
      @is_changed = true
    }
  >
    <Field
      label="Current password"
      name="old_password"
      type="password"
      required
      autocomplete="current-password"
    />
    <Field
      label="New password"
      name="new_password"
      type="password"
      required
      autocomplete="new-password"
    />
    <footer><button>"Change password"</button></footer>
    <p role="status">
      if @is_changed { "Your password has been changed." }
    </p>
  </form>
}

view FixedName(name: Str) {
  <div class="card person">
    <div><strong>{name}</strong><small>"Only the forester can change your name."</small></div>
  </div>
}

view NameForm(name: account.UserName) {
  var draft = Draft.of(name)

  <form
    class="card"
    edits={edit @draft}
    key={1}
    on.submit={
      await Server.account.rename(form)
      toasts.show("Your name has been saved.", kind: :success)
    }
  >
    <Field label="Your name" value={edit @draft} required autocomplete="name"/>
    <footer><button>"Save name"</button></footer>
  </form>
}

view PhoneForm(phone: Phone) {
  var draft = Draft.of(phone)

  <form
    class="card"
    edits={edit @draft}
    key={1}
    on.submit={
      await Server.contact.set_phone(form)
      toasts.show("Your number has been saved.", kind: :success)
    }
  >
    <Field label="Mobile number" type="tel" value={edit @draft} autocomplete="tel"/>
    <small class="muted">
      "Only the forester sees this, and partners with whom you've agreed on an outing."
    </small>
    <footer><button>"Save number"</button></footer>
  </form>
}
