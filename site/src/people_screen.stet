// The coordinator's list of accounts. Anyone else is refused, and gets the error page.
import avatar { Avatar }
import browser
import icons { Icon }
import locale
import messages
import widgets/dialog
import widgets/menus
import ../../src/account { UserName }
import ../../src/people { Login, Person }
import ../../src/roles { Role }
import ./layout { CopyButton, Field, Shell }

table Say                             | text: Literal? {
  title                               | `People`
  invite_title                        | `Invite someone`
  name                                | `Their name`
  username                            | `Their username`
  role                                | `Their role`
  roles                               | `Sorters look things up, add items and record bales. Sellers deal with buyers, record their grades and prices, and sell. Coordinators also choose the buyers, cancel sales, and can change anyone else's account.`
  invite                              | `Invite`
  invited                             | `No password yet`
  disabled                            | `Disabled`
  change(username: Text)              | `Change {username}`
  disable                             | `Disable`
  enable                              | `Enable`
  new_code                            | `Make a new code`
  ask_new_code(name: Text)            | `Make a new code for {name}?`
  new_code_detail                     | `They'll be signed out, and their old password or code will stop working.`
  code_for(name: Text)                | `A code for {name}`
  code_help(username: Text)           | `Their username is {username}. They choose a password with this code, which works once and for a week. It won't be shown again.`
  message(username: Text, link: Text) | `Your username for our sorting guide is {username}. Choose your password here: {link}`
  done                                | `Done`
}

Say is translated

data Handout { name: Text, username: Text, code: Text }

view PeopleScreen() at "/people" in Shell {
  live everyone = await Server.people.list()
  var handout: Handout? = none

  fn invite(name: UserName, username: Login, role: Role) {
    code = await Server.people.invite(name, username, role)
    @handout = Handout { name, username, code }
  }

  <title>{say(:title)}</title>
  <h1>{say(:title)}</h1>
  <div class="columns">
    <ul class="list wide">
      for person in by_name(@everyone) { <PersonRow person={person} on.code={@handout = value}/> }
    </ul>
    <form
      class="card"
      on.submit={
        await invite(form)
        form.reset()
      }
    >
      <h2>{say(:invite_title)}</h2>
      <Field label={say(:name)} name="name" required autocomplete="off"/>
      <Field
        label={say(:username)}
        name="username"
        required
        autocomplete="off"
        autocapitalize="none"
      />
      <label>
        {say(:role)}
        <select name="role">
          for role in Role.all key role { <option value={role}>{layout.role_name(role)}</option> }
        </select>
      </label>
      <small class="muted">{say(:roles)}</small>
      <button class="primary">{say(:invite)}</button>
    </form>
  </div>
  if @handout is some(handout) {
    <CodeDialog handout={handout} on.close={@handout = none}/>
  }
}

fn by_name(take everyone: List<Person>) -> List<Person> {
  locale.sort_by(edit everyone, person => person.name)
  everyone
}

view PersonRow(person: Person, on.code: Handout) {
  action make_new_code() {
    skip if running

    question = say(:ask_new_code(person.name))
    if await dialog.confirm(question, say(:new_code_detail), accept: say(:new_code)) {
      code = await Server.people.new_code(person.id)
      await on.code(Handout { name: person.name, username: person.username, code })
    }
  }

  <li tabindex="-1">
    <Avatar name={person.name}/>
    <div class="person">
      <div>{person.name} <small>{person.username}</small></div>
      <span class="tags">
        if person.is_disabled {
          <span class="badge danger">{say(:disabled)}</span>
        } else if person.is_invited {
          <span class="badge warning">{say(:invited)}</span>
        }
        <span class="badge">{layout.role_name(person.role)}</span>
      </span>
    </div>
    if person.may_change {
      <menus.Menu class="ghost icon" aria-label={say(:change(person.username))}>
        view label() { <Icon name={icons.ellipsis}/> }
        for role in Role.all key role {
          <menus.RadioItem
            checked={role == person.role}
            on.click={await Server.people.set_role(person.id, role)}
          >
            {layout.role_name(role)}
          </menus.RadioItem>
        }
        <hr/>
        if not person.is_disabled {
          <menus.MenuItem on.click={make_new_code()}>{say(:new_code)}</menus.MenuItem>
        }
        <menus.MenuItem
          on.click={await Server.people.set_disabled(person.id, not person.is_disabled)}
        >
          {say(if person.is_disabled { :enable } else { :disable })}
        </menus.MenuItem>
      </menus.Menu>
    }
  </li>
}

view CodeDialog(handout: Handout, on.close) {
  var link = "{window.location.origin}/code#{handout.code}"

  <dialog.AlertDialog aria-label={say(:code_for(handout.name))} on.close={on.close()}>
    <div class="stack">
      <h2>{say(:code_for(handout.name))}</h2>
      <p class="code">{handout.code}</p>
      <p>{say(:code_help(handout.username))}</p>
      <div class="row">
        <CopyButton text={say(:message(handout.username, @link))}/>
        <button class="primary end" on.click={on.close()}>{say(:done)}</button>
      </div>
    </div>
  </dialog.AlertDialog>
}
