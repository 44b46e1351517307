// A member's own account.
import editing { Draft }
import messages
import widgets/toasts
import ../../src/account
import ./layout { Field, Shell }

table Say          | text: Literal? {
  title            | `Your account`
  name             | `Your name`
  save_name        | `Save name`
  name_saved       | `Your name has been saved.`
  old_password     | `Current password`
  new_password     | `New password`
  change_password  | `Change password`
  password_changed | `Your password has been changed.`
}

Say is translated

view AccountScreen() at "/account" in Shell {
  live me = await Server.account.me()
  var name = Draft.of(@me.name)

  <title>{say(:title)}</title>
  <hgroup><h1>{say(:title)}</h1><p>{layout.role_name(@me.role)}</p></hgroup>
  <form
    class="card slim"
    edits={edit @name}
    key={1}
    on.submit={
      await Server.account.rename(form)
      toasts.show(say(:name_saved), kind: :success)
    }
  >
    <Field
      label={say(:name)}
      value={edit @name}
      form-problem={layout.name_problem(@name.text(), @me.name)}
      required
      autocomplete="name"
    />
    <button>{say(:save_name)}</button>
  </form>
  <form
    class="card slim"
    on.submit={
      await Server.account.change_password(form)
      form.reset()
      toasts.show(say(:password_changed), kind: :success)
    }
  >
    <Field
      label={say(:old_password)}
      name="old_password"
      type="password"
      required
      autocomplete="current-password"
    />
    <Field
      label={say(:new_password)}
      name="new_password"
      type="password"
      required
      autocomplete="new-password"
    />
    <button>{say(:change_password)}</button>
  </form>
}
